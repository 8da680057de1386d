#!/bin/sh
# Replays ten million events, mostly stores, with 100,000 blocks live, and compares the report with
# the bugs that were planted.
set -eu
. "$(dirname "$0")/helpers.sh"

# Prints a trace. $1 is a printf format that makes an address from a block's number and a byte in
# its page of 256, and $2 is the step from each new block's number to the next. A block has 64 bytes
# from 0x40 in its page. A freed one is replaced in a new page, so it stays remembered.
make_trace() {
  awk -v format="$1" -v step="$2" -v events="$3" '
    function address(block, byte) { return sprintf(format, block, byte) }
    function allocate(k) {
      live[k] = number = (number + step) % 1048573
      print "alloc", address(number, 64), 64, "site" k % 7
    }
    function store(block, byte, note) { print "store", address(block, byte), 4 note }
    BEGIN {
      srand(1)
      for (n = 0; n < 100000; n++) allocate(n)
      for (; n < events; n++) {
        k = int(rand() * 100000)
        if (n % 50 == 0) {
          freed = live[k]
          print "free", address(freed, 64)
          allocate(k)
          n++
        } else if (n % 10000 == 3) store(live[k], 126, " # overrun")
        else if (n % 10000 == 5) store(live[k], 32, " # underrun")
        else if (n % 10000 == 7) store(freed, 64, " # stale write")
        else if (n % 10000 == 9) store(live[k], 160, " # stray write")
        else if (n % 10 == 4) print "store 8 4"
        else store(live[k], 64 + n % 61, "")
      }
    }'
}

options='--addresses 0x20-0xffffffffffffffff --examples 1000'

# The blocks are all over the 64 bits, in no order.
make_trace '0x%x000000000%02x' 648047 10000000 > trace
expect_exit 1 check trace $options
grep -q '^Replayed 10,000,000 events' out
grep -q '^Addresses 0x20 to 0xffffffffffffffff, with 990,000 stores outside them' out
grep -q '^2,970 faults at 7 allocation sites, and 990 stray writes\.$' out

# Each list has a line number and a kind for every fault.
grep -n '#' trace | sed 's/:.*# /: /' | sort > planted
awk '/^  [0-9]/ { kind = $0; sub(/^  [0-9,]+ /, "", kind); sub(/s$/, "", kind) }
     /^    line / { print $2, kind }' out | sort > found
diff planted found

# These blocks are close together, in rising or falling order.
for step in 1 1048572; do
  make_trace '0x%x%02x' "$step" 1000000 > trace
  check_every_way 1 trace $options
  grep -q '^270 faults at 7 allocation sites, and 90 stray writes\.$' out
done
