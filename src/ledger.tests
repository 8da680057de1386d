import clock { FakeRandom }
import ./scanner { Scanner }

// A test with inputs would otherwise be given the same "random" number for two runs.
with Random = FakeRandom.new()

// Allocates a block for each id, and returns the ids in the longest chain of the table. Finding a
// block takes a step for each record that's ahead of it in its chain.
fn longest_chain(ids: [BlockId]) -> List<BlockId> {
  var scanner = Scanner.new(), batch = Batch {}, ledger = Ledger.new(), events = Script {}
  scanner.scan(ids.map(id => "alloc {id} 8 a\n").join(""), edit batch)
  ledger.resolve(batch, edit events)
  expect events.problem is none

  var longest = List<BlockId>()
  for head in ledger.table.heads {
    var chain = List<BlockId>(), handle = head
    while handle != no_handle {
      chain.push(ledger.table.records[handle].id)
      handle = ledger.table.records[handle].next
    }

    if chain.size > longest.size { longest = chain }
  }

  longest
}

// With a bucket for each id, chance makes a longer chain in less than one table in a billion.
const max_chain = 16

test "ids that are made to defeat a multiplying hash are spread over the table" {
  inverse_of_golden_ratio: u64 = 0xf1de_83e1_9937_733d
  ids = List
    .filled_by(16_000, k => u64(k) *% inverse_of_golden_ratio)
    .filter(key => key < 1 << 60)
    .map(key => (key ^ (key >> 28) ^ (key >> 56)) << 4)
  expect ids.size > 900 and longest_chain(ids).size <= max_chain
}

// Groups the ids by the bucket that a new ledger's table gives them, and returns the largest group.
fn fullest_bucket(ids: [BlockId]) -> List<BlockId> {
  var ledger = Ledger.new()
  ledger.table.hash(ids.map(id => Row.new(id)))
  var groups = ledger.table.heads.map(_ => List<BlockId>())
  for at, id in ids { groups[ledger.table.buckets[at]].push(id) }
  groups.max_by(group => group.size) else panic("a table has buckets")
}

// This holds for no fixed hash, however good it is.
test "ids that share a bucket in one run are spread out in the next" (
  first: BlockId,
  step: u16,
  shift: u8,
) {
  stride = (u64(step) + 1) << (shift % 36)
  together = fullest_bucket(List.filled_by(4096, k => first +% u64(k) * stride))
  expect together.size >= 64 and fullest_bucket(together).size <= together.size / 4
}
