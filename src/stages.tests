// Takes a trace through each stage, for the tests that look at single faults.
import ./arena { Arena, Changes }
import ./faults { Fault }
import ./heap
import ./ledger { Ledger }
import ./replay { Replay }
import ./scanner { Batch, Scanner }
import ./script { Script }

// Returns each fault with the name of its site, or fails with what stopped the replay.
pub fn faults_in(pieces: [Text], settings: heap.Settings) -> List<(Fault, Text)> {
  var scanner = Scanner.new(), ledger = Ledger.new(), replay = Replay.new(settings)
  var batch = Batch {}, events = Script {}, found = List<Fault>()
  var arena = Arena.new(), changes = Changes.new(), faults = List<Fault>()
  for piece in pieces {
    scanner.scan(piece, edit batch)
    ledger.resolve(batch, edit events)
    if replay.play(events, edit changes, edit faults) is some(stop) { fail stop.problem }
    found.extend(faults)
    arena.apply(changes)
  }

  found.map(fault => (fault, ledger.sites.key_at(fault.block.site).utf8_lossy()))
}

// Returns the heap as it is at the end, or where the replay stops, and the sites' names.
pub fn heap_after(pieces: [Text], settings: heap.Settings) -> (heap.Heap, List<List<u8>>) {
  var scanner = Scanner.new(), ledger = Ledger.new(), replay = Replay.new(settings)
  var batch = Batch {}, events = Script {}, changes = Changes.new(), faults = List<Fault>()
  for piece in pieces {
    scanner.scan(piece, edit batch)
    ledger.resolve(batch, edit events)
    if replay.play(events, edit changes, edit faults) is not none { break }
  }

  (replay.heap, ledger.sites.keys())
}
