// Takes a trace through each stage, for the tests that look at single faults.
import ./arena { Arena, Changes }
import ./faults { Fault, Stop }
import ./heap
import ./ledger { Ledger }
import ./replay { Replay }
import ./scanner { Batch, Scanner }
import ./script { Script }

// What's left at the end of the trace, or where the replay stopped.
pub data Replayed { heap: heap.Heap, sites: List<Text>, faults: List<Fault>, stop: Stop? }

pub fn run(pieces: [Text], settings: heap.Settings) -> Replayed {
  var scanner = Scanner.new(), ledger = Ledger.new(), replay = Replay.new(settings)
  var batch = Batch {}, events = Script {}, found = List<Fault>(), stop: Stop? = none
  var arena = Arena.new(), changes = Changes.new(), faults = List<Fault>()
  for piece in pieces {
    scanner.scan(piece, edit batch)
    ledger.resolve(batch, edit events)
    stop = replay.play(events, edit changes, edit found)
    faults.extend(found)
    arena.apply(changes)
    if stop is not none { break }
  }

  sites = ledger.sites.keys().map(name => name.utf8_lossy())
  Replayed { heap: replay.heap, sites, faults, stop }
}

// Returns each fault with the name of its site, or fails with what stopped the replay.
pub fn faults_in(pieces: [Text], settings: heap.Settings) -> List<(Fault, Text)> {
  replayed = run(pieces, settings)
  if replayed.stop is some(stop) { fail stop.problem }
  replayed.faults.map(fault => (fault, replayed.sites[fault.block.site]))
}
