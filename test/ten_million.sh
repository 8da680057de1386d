#!/bin/sh
# Replays ten million events, clean and with planted bugs, and compares the report with the marks.
set -eu

"$PROGRAM" generate --events 10000000 | timeout 60 "$PROGRAM" check > report
grep -q '^Replayed 10,000,000 events' report
grep -q '^No faults found' report

"$PROGRAM" generate --events 10000000 --bugs 6000 --seed 2 > trace
code=0
timeout 60 "$PROGRAM" check trace --examples 6000 > report || code=$?
test "$code" = 1

# Each list has a line number and a site for every fault.
grep -n '# planted' trace | sed 's/:.* /: /; s/$/:/' | sort > planted
awk '/^[^ ]+: [0-9,]+ faults?$/ { site = $1 } /^    line / { print $2, site }' report | sort > found
test "$(wc -l < planted)" -eq 6000
diff planted found

# A pipe, and any number of cores, give the same report.
cat trace | timeout 60 "$PROGRAM" check --examples 6000 | cmp - report
for cores in 1 2 7; do
  STET_CORES=$cores timeout 60 "$PROGRAM" check --examples 6000 < trace | cmp - report
done

# So do ids that aren't serial numbers.
head -n 1000000 trace > start
rm trace
sed 's/ / 0x7f/' start > addresses
"$PROGRAM" check start --examples 6000 > expected || test $? = 1
"$PROGRAM" check addresses --examples 6000 | cmp - expected

# Some of each kind got past the shadow map, and the report says so.
grep -Eq 'overruns?, escaped' report
grep -Eq 'stale writes?, escaped' report

# The shadow map is a sixteenth of the heap, and reuse keeps the heap under twice the quarantine.
tr -d , < report | awk '/^Heap / { ok = $2 == 16 * $6 && $2 < 2 * $13 } END { exit !ok }'
