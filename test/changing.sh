#!/bin/sh
# Changes a trace's file while the built program is reading it.
set -eu

if [ ! -r /proc/self/io ]; then
  echo "there's no way to see when the program starts to read" > "$SKIP_FILE"
  exit 0
fi

# These two have the same size and one overrun each. The long writes keep the check busy.
make_traces() {
  awk -v count="$writes" 'BEGIN { while (count--) print "write 1 0 1000000" }' > clean
  { echo 'alloc 1 1000000 a.c:1'; cat clean; echo 'write 1 1 1000000'; } > late
  { echo 'alloc 1 1000000 a.c:1'; echo 'write 1 1 1000000'; cat clean; } > early
}

named() { exec "$PROGRAM" check trace; }
redirected() { exec "$PROGRAM" check < trace; }

# Starts a check in the given $way, and runs the command $1 once it has read some of the trace.
check_during() {
  echo "$writes writes, $way: $1"
  cp late trace
  cp early other
  touch -t 202001010000 trace
  "$way" > out 2> err &
  while [ "$(awk '/^rchar/ { print $2 }' "/proc/$!/io")" -lt 100000 ]; do sleep 0.01; done
  kill -STOP $!
  eval "$1"
  kill -CONT $!
  code=0
  wait $! || code=$?
}

expect_refused() {
  check_during "$1"
  test "$code" = 2
  test ! -s out
  test "$(cat err)" = 'liftheap: the trace changed while it was being checked; check a copy'
}

expect_as_opened() {
  check_during "$1"
  test "$code" = 1
  test ! -s err
  grep -q '^a.c:1: 1 fault$' out
  grep -q "^    line $((writes + 2)): wrote 1000000 bytes at offset 1," out
}

# The second size is under a megabyte.
for writes in 100000 50000; do
  make_traces
  for way in named redirected; do
    expect_refused 'cp other trace'
    expect_refused ': > trace'
    expect_refused 'echo "free 1" >> trace'
    expect_as_opened 'mv other trace'
    expect_as_opened 'rm trace'
  done
done
