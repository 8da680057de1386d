#!/bin/sh
# Tests the output and exit codes of the built program.
set -eu
. "$(dirname "$0")/helpers.sh"

printf 'alloc 1 24 door.c:41\nwrite 1 0 24\nfree 1\n' > trace
expect_exit 0 check trace
expect_text out 'No faults found.'

echo 'write 1 0 4' >> trace
expect_exit 1 check < trace
expect_text out 'door.c:41: 1 fault'

# This block is too long for one span of the arena. Its slot has to be all poison when it's reused.
printf 'alloc 1 300000000 a\nwrite 1 1 299999999\nfree 1\nalloc 2 300000000 a\n' > large
expect_exit 0 check large --heap 400M
expect_text out 'Replayed 4 events'

expect_exit 2 check missing
expect_text err 'no such file or folder'

# A folder can be opened but not read. A failed read mustn't pass for the end of a clean trace.
expect_exit 2 check .
expect_text out INCOMPLETE
expect_text out 'No faults found before the stop.'

to_full_disk() { "$@" > /dev/full; }
expect_exit 3 to_full_disk check trace
expect_text err 'output was lost'
expect_exit 3 to_full_disk "$PROGRAM" generate

# A file of over a megabyte takes another path than a pipe does, and has to get the same options.
"$PROGRAM" generate --events 100000 --bugs 60 > long
check_every_way 2 long --red-zone 64 --quarantine 10K --heap 1M --examples 1
expect_text err 'no room'

# Cuts a clean trace of over a megabyte, around the end of a piece and at its last byte.
"$PROGRAM" generate --events 100000 > clean
for size in 1179647 1179648 1179649 $(($(wc -c < clean) - 1)); do
  head -c "$size" clean > long
  check_every_way 2 long
  expect_text err "line $(($(wc -l < long) + 1)): this line has no newline"
  expect_text out 'No faults found before the stop.'
done

# Over a megabyte of comments has no events, but one event at either end is enough.
awk 'BEGIN { for (n = 0; n < 200000; n++) print "# idle" }' > idle
check_every_way 2 idle
expect_text err 'liftheap: the trace has no events'
test ! -s out
echo 'alloc 1 8 a' | cat - idle > long
check_every_way 0 long
echo 'alloc 1 8 a' | cat idle - > long
check_every_way 0 long

expect_exit 0 "$PROGRAM" --help
expect_text out usage
