# What the scripts in this folder share. Each starts in an empty folder, with the built program in
# $PROGRAM. This file has no #! line, so that it isn't run as a test itself.

check() { timeout 60 "$PROGRAM" check "$@"; }

# expect_code CODE COMMAND…
# Runs the command, and fails unless it exits with that code.
expect_code() {
  expected_code=$1
  shift
  code=0
  "$@" || code=$?
  if [ "$code" != "$expected_code" ]; then
    echo "$*: expected exit code $expected_code, but got $code" >&2
    return 1
  fi
}

# expect_exit CODE COMMAND…
# Does the same, and saves what the command prints in the files out and err.
expect_exit() {
  expect_code "$@" > out 2> err || { cat err; exit 1; }
}

# expect_text FILE TEXT
expect_text() {
  grep -qF -- "$2" "$1" || { echo "expected '$2' in $1, but got: $(cat "$1")"; exit 1; }
}

# check_every_way CODE TRACE OPTION…
# Checks the trace from a pipe, and then by name and on standard input with several numbers of
# cores. All must exit with that code and print the same, which is left in out and err.
check_every_way() {
  common_code=$1
  trace_file=$2
  shift 2
  cat "$trace_file" | expect_exit "$common_code" check "$@"
  mv out piped.out
  mv err piped.err

  expect_as_piped check "$trace_file" "$@"
  for cores in 1 2 7; do
    expect_as_piped on_cores "$cores" check "$trace_file" "$@"
    expect_as_piped on_cores "$cores" check "$@" < "$trace_file"
  done
}

expect_as_piped() {
  expect_exit "$common_code" "$@"
  cmp out piped.out && cmp err piped.err || { echo "$*: a pipe gave another answer"; exit 1; }
}

on_cores() (
  export STET_CORES="$1"
  shift
  "$@"
)
