#!/bin/sh
# Tests the output and exit codes of the built program, $PROGRAM. It runs in an empty folder.
set -eu

# Runs a command, saves what it prints in the files out and err, and checks its exit code.
expect_exit() {
  expected_code=$1
  shift
  code=0
  "$@" > out 2> err || code=$?
  if [ "$code" != "$expected_code" ]; then
    echo "$*: expected exit code $expected_code, but got $code: $(cat err)"
    exit 1
  fi
}

expect_text() {
  grep -qF -- "$2" "$1" || { echo "expected '$2' in $1, but got: $(cat "$1")"; exit 1; }
}

printf 'alloc 1 24 door.c:41\nwrite 1 0 24\nfree 1\n' > trace
expect_exit 0 "$PROGRAM" check trace
expect_text out 'No faults found.'

echo 'write 1 0 4' >> trace
expect_exit 1 "$PROGRAM" check < trace
expect_text out 'door.c:41: 1 fault'

# This block is too long for one span of the arena. Its slot has to be all poison when it's reused.
printf 'alloc 1 300000000 a\nwrite 1 1 299999999\nfree 1\nalloc 2 300000000 a\n' > large
expect_exit 0 "$PROGRAM" check large --heap 400M
expect_text out 'Replayed 4 events'

expect_exit 2 "$PROGRAM" check missing
expect_text err 'no such file or folder'

# A folder can be opened but not read. A failed read mustn't pass for the end of a clean trace.
expect_exit 2 "$PROGRAM" check .
expect_text out INCOMPLETE
expect_text out 'No faults found before the stop.'

to_full_disk() { "$@" > /dev/full; }
expect_exit 3 to_full_disk "$PROGRAM" check trace
expect_text err 'output was lost'
expect_exit 3 to_full_disk "$PROGRAM" generate

# A file of over a megabyte takes another path than a pipe does, and has to get the same options.
"$PROGRAM" generate --events 100000 --bugs 60 > long
options='--red-zone 64 --quarantine 10K --heap 1M --examples 1'
from_pipe() { cat long | "$@"; }
expect_exit 2 from_pipe "$PROGRAM" check $options
expect_text err 'no room'
mv out expected
expect_exit 2 "$PROGRAM" check long $options
cmp out expected

# Cuts a clean trace of over a megabyte, around the end of a piece and at its last byte.
"$PROGRAM" generate --events 100000 > clean
for size in 1179647 1179648 1179649 $(($(wc -c < clean) - 1)); do
  head -c "$size" clean > long
  expect_exit 2 from_pipe "$PROGRAM" check
  expect_text err "line $(($(wc -l < long) + 1)): this line has no newline"
  expect_text out 'No faults found before the stop.'
  cat out err > expected
  for cores in 1 2 7; do
    expect_exit 2 env STET_CORES=$cores "$PROGRAM" check long
    cat out err | cmp - expected
  done
done

# Over a megabyte of comments has no events, but one event at either end is enough.
awk 'BEGIN { for (n = 0; n < 200000; n++) print "# idle" }' > idle
for cores in 1 2 7; do
  expect_exit 2 env STET_CORES=$cores "$PROGRAM" check idle
  expect_text err 'liftheap: the trace has no events'
  test ! -s out
  echo 'alloc 1 8 a' | cat - idle > long
  expect_exit 0 env STET_CORES=$cores "$PROGRAM" check long
  echo 'alloc 1 8 a' | cat idle - > long
  expect_exit 0 env STET_CORES=$cores "$PROGRAM" check long
done

expect_exit 0 "$PROGRAM" --help
expect_text out usage
