#!/bin/sh
# Changes a trace's file while the built program is reading it.
set -eu
. "$(dirname "$0")/helpers.sh"

if [ ! -r /proc/self/io ]; then
  echo "there's no way to see when the program starts to read" > "$SKIP_FILE"
  exit 0
fi

# These two have the same size and one overrun each. The long writes keep the check busy.
make_traces() {
  awk -v count="$writes" 'BEGIN { while (count--) print "write 1 0 1000000" }' > clean
  { echo 'alloc 1 1000000 a.c:1'; cat clean; echo 'write 1 1 1000000'; } > late
  { echo 'alloc 1 1000000 a.c:1'; echo 'write 1 1 1000000'; cat clean; } > early
}

named() { exec "$PROGRAM" check trace; }
redirected() { exec "$PROGRAM" check < trace; }
writable() { exec "$PROGRAM" check <> trace; }
partly_read() { { read -r _; exec "$PROGRAM" check; } < trace; }

# Starts a check in the given $way, and runs the command $2 once it has read some of the trace. The
# check must exit with the code $1.
check_during() {
  echo "$writes writes, $way: $2"
  { if [ "$way" = partly_read ]; then echo 'a header'; fi; cat late; } > trace
  cp early other
  touch -t 202001010000 trace
  "$way" > out 2> err &
  while [ "$(awk '/^rchar/ { print $2 }' "/proc/$!/io")" -lt 100000 ]; do sleep 0.01; done
  kill -STOP $!
  eval "$2"
  kill -CONT $!
  expect_code "$1" wait $!
}

expect_refused() {
  check_during 2 "$1"
  test ! -s out
  test "$(cat err)" = 'liftheap: the trace changed while it was being checked; check a copy'
}

expect_as_opened() {
  check_during 1 "$1"
  test ! -s err
  grep -q '^a.c:1: 1 fault$' out
  grep -q "^    line $((writes + 2)): wrote 1000000 bytes at offset 1," out
}

every_change() {
  mkdir "$way$writes"
  cd "$way$writes"
  make_traces
  expect_refused 'cp other trace'
  expect_refused ': > trace'
  expect_refused 'echo "free 1" >> trace'
  expect_as_opened 'mv other trace'
  expect_as_opened 'mv trace elsewhere; rm elsewhere'
}

# 50,000 writes are under a megabyte. The last two ways are read in order, whatever their size.
started=
for run in named:100000 named:50000 redirected:100000 redirected:50000 \
  writable:50000 partly_read:50000; do
  way=${run%:*}
  writes=${run#*:}
  every_change &
  started="$started $!"
done

failures=0
for job in $started; do wait "$job" || failures=$((failures + 1)); done
test "$failures" = 0

# Each write to a named pipe changes its time, and that's no reason to refuse it.
mkfifo pipe
for way in 'check pipe' 'check < pipe'; do
  { echo 'alloc 1 8 a'; sleep 0.3; echo 'free 1'; } > pipe &
  expect_exit 0 eval "$way"
  grep -q '^Replayed 2 events' out
  wait $!
done
