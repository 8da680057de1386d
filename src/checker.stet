// Checks a trace a piece at a time.
import ./heap
import ./arena { Arena, Changes }
import ./faults { Stop }
import ./ledger { Ledger }
import ./replay { Replay }
import ./report { Report, Summary }
import ./scanner { Batch, Scanner }
import ./script { Script }

// A crash often cuts a trace's last line short, so the faults before a stop are reported.
pub data Outcome { summary: Summary, faults: Report, stop: Text? }

pub fn Outcome.text(self) -> Text {
  warning = if @stop is none { "" } else { "INCOMPLETE: the replay stopped before the end.\n" }
  warning + @faults.text(@summary)
}

pub type Checker {
  scanner: Scanner = Scanner.new(),
  ledger: Ledger = Ledger.new(),
  replay: Replay,
  faults: Report,
  arena: Arena = Arena.new(),
  changes: Changes = Changes.new(),
  batch: Batch = Batch {},
  events: Script = Script {},
  stop: Stop? = none,
}

pub fn Checker.new(settings: heap.Settings, max_examples: Size) -> Checker {
  Checker { replay: Replay.new(settings), faults: Report.new(max_examples) }
}

// `text` is whole lines. Returns false once the replay has stopped.
pub fn Checker.add(edit self, text: [u8]) -> Bool {
  if @stop is not none { return false }

  @scanner.scan(text, edit @batch)
  @ledger.resolve(@batch, edit @events)
  @stop = @replay.play(@events, edit @changes, fault => @faults.add(fault))
  @arena.apply(@changes)
  @stop is none
}

pub fn Checker.finish(take self) -> Outcome {
  summary = Summary {
    counts: @replay.counts,
    settings: @replay.heap.settings,
    arena_size: @replay.heap.arena_size(),
    shadow_size: @replay.heap.shadow_size(),
    sites: @ledger.sites.keys(),
  }

  Outcome { summary, faults: @faults, stop: @stop.map(stop => stop.message()) }
}
