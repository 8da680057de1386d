#!/bin/sh
# Shortens the names in a long trace, among many sites that end alike, and in very long paths.
set -eu
. "$(dirname "$0")/helpers.sh"

# Every trace here has faults. This keeps the report of the one on standard input.
keep_as_expected() {
  expect_exit 1 check
  mv out expected
}

# Checks the trace that's named, or standard input, and compares the report with the kept one.
expect_shortened() {
  expect_exit 1 check --short-sites "$@"
  cmp out expected
}

# With folders before each site, the short report is the one for the trace without them.
"$PROGRAM" generate --events 10000000 --bugs 6000 > trace
keep_as_expected < trace
awk '$1 == "alloc" { $4 = "firmware\\lift3/../src/" $4 } { print }' trace > paths
rm trace
expect_shortened paths
cat paths | expect_shortened

# Prints a trace in which 200,000 sites have a fault each, and differ only in one folder.
many_sites() {
  awk -v front="$1" 'BEGIN {
    for (n = 0; n < 200000; n++) print "alloc", n, 8, front n "/src/ramp.c:7\nwrite", n, 8, 1
  }'
}

many_sites '' | keep_as_expected
many_sites firmware/lift3/ > paths
expect_shortened paths

# With just one fault, that site is still told apart from all the others.
last_fault() { awk '$1 == "alloc" || $2 == 199999'; }
many_sites '' | last_fault | keep_as_expected
many_sites firmware/lift3/ | last_fault > paths
expect_shortened paths

# Prints a trace whose two sites differ only before their last million folders.
deep_sites() {
  awk -v front="$1" 'BEGIN {
    for (n = 0; n < 2; n++) {
      printf "alloc %d 8 %s%d/", n, front, n
      for (depth = 0; depth < 1000000; depth++) printf "a/"
      print "ramp.c:7\nwrite", n, 8, 1
    }
  }'
}

deep_sites '' | keep_as_expected
deep_sites firmware/lift3/ > paths
expect_shortened paths
