import ./samples { trace_of }
import ./scanner { Scanner }

fn scanned(script: Str) -> Batch {
  var scanner = Scanner.new(allows_stores: true), batch = Batch {}
  scanner.scan(trace_of(script), edit batch)
  batch
}

fn expect_batch(batch: Batch, script: Str) {
  expected = scanned(script)
  expect batch.rows == expected.rows and batch.tags == expected.tags
  expect batch.allocs == expected.allocs and batch.frees == expected.frees
  expect batch.writes == expected.writes and batch.wide_writes == expected.wide_writes
  expect batch.malformed == expected.malformed
}

// Takes pieces whose lines are separated by semicolons, and returns what's made of the last.
fn located(pieces: [Text]) -> (Batch, Leftovers) {
  var locator = Locator.new(AddressRange { first: 100, last: 1 << 40 }, 16)
  var batch = Batch {}, leftovers = Leftovers {}
  for piece in pieces {
    batch = scanned(piece)
    locator.locate(edit batch, edit leftovers)
  }

  (batch, leftovers)
}

test "a store becomes just what its write would have been scanned as" {
  block = "alloc 200 0x200000000 a"
  (batch, leftovers) = located([
    "{block}; store 198 1; write 200 -9 1; store 203 4; store 0x1000000c8 1; free 200; store 200 1",
  ])
  expect leftovers == Leftovers {}
  expect_batch(
    batch,
    "{block}; write 200 -2 1; write 200 -9 1; write 200 3 4; write 200 0x100000000 1; free 200; "
      + "write 200 0 1",
  )
}

test "stores with no block are left over, with their lines in the whole trace" {
  (batch, leftovers) =
    located(["alloc 200 8 a; store 0 1", "store 200 0; store 99 1; store 200 8; store 99 2"])
  expect batch.writes == [2]
  expect leftovers.stores == [
    MissedStore { line: 3, address: 200, length: 0, miss: :empty },
    MissedStore { line: 4, address: 99, length: 1, miss: :outside },
    MissedStore { line: 6, address: 99, length: 2, miss: :stray },
  ]
}

test "a refused allocation ends the batch, ahead of a later line that's malformed" {
  (batch, leftovers) =
    located(["alloc 200 8 a", "store 201 1; alloc 207 1 b; store 0 1; write 200 0 1; free 200; x"])
  expect leftovers == Leftovers { stop: Stop { line: 3, problem: :overlaps(1) } }
  expect_batch(batch, "write 200 1 1")
}
