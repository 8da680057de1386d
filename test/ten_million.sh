#!/bin/sh
# Replays ten million events, clean and with planted bugs, and compares the report with the marks.
set -eu
. "$(dirname "$0")/helpers.sh"

"$PROGRAM" generate --events 10000000 | expect_exit 0 check
grep -q '^Replayed 10,000,000 events' out
grep -q '^No faults found' out

"$PROGRAM" generate --events 10000000 --bugs 6000 --seed 2 > trace
check_every_way 1 trace --examples 6000
mv out report

# Each list has a line number and a site for every fault.
grep -n '# planted' trace | sed 's/:.* /: /; s/$/:/' | sort > planted
awk '/^[^ ]+: [0-9,]+ faults?$/ { site = $1 } /^    line / { print $2, site }' report | sort > found
test "$(wc -l < planted)" -eq 6000
diff planted found

# Ids that aren't serial numbers give the same report.
head -n 1000000 trace > start
rm trace
sed 's/ / 0x7f/' start > addresses
expect_exit 1 check start --examples 6000
mv out expected
expect_exit 1 check addresses --examples 6000
cmp out expected

# Some of each kind got past the shadow map, and the report says so.
grep -Eq 'overruns?, escaped' report
grep -Eq 'stale writes?, escaped' report

# The shadow map is a sixteenth of the heap, and reuse keeps the heap under twice the quarantine.
tr -d , < report | awk '/^Heap / { ok = $2 == 16 * $6 && $2 < 2 * $13 } END { exit !ok }'
