#!/bin/sh
# Shortens the names in a long trace, among many sites that end alike, and in very long paths.
set -eu

# Every trace here has faults.
check() {
  code=0
  timeout 60 "$PROGRAM" check "$@" || code=$?
  test "$code" = 1
}

# With folders before each site, the short report is the one for the trace without them.
"$PROGRAM" generate --events 10000000 --bugs 6000 > trace
check trace > expected
awk '$1 == "alloc" { $4 = "firmware\\lift3/../src/" $4 } { print }' trace > paths
rm trace
check paths --short-sites > report
cmp report expected
cat paths | check --short-sites > report
cmp report expected

# Prints a trace in which 200,000 sites have a fault each, and differ only in one folder.
many_sites() {
  awk -v front="$1" 'BEGIN {
    for (n = 0; n < 200000; n++) print "alloc", n, 8, front n "/src/ramp.c:7\nwrite", n, 8, 1
  }'
}

many_sites '' | check > expected
many_sites firmware/lift3/ > paths
check paths --short-sites > report
cmp report expected

# With just one fault, that site is still told apart from all the others.
last_fault() { awk '$1 == "alloc" || $2 == 199999'; }
many_sites '' | last_fault | check > expected
many_sites firmware/lift3/ | last_fault > paths
check paths --short-sites > report
cmp report expected

# Prints a trace whose two sites differ only before their last million folders.
deep_sites() {
  awk -v front="$1" 'BEGIN {
    for (n = 0; n < 2; n++) {
      printf "alloc %d 8 %s%d/", n, front, n
      for (depth = 0; depth < 1000000; depth++) printf "a/"
      print "ramp.c:7\nwrite", n, 8, 1
    }
  }'
}

deep_sites '' | check > expected
deep_sites firmware/lift3/ > paths
check paths --short-sites > report
cmp report expected
