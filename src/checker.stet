// Checks a trace a piece at a time.
import ./heap
import ./arena { Arena, Changes }
import ./faults { Stop }
import ./ledger { Ledger }
import ./replay { Replay }
import ./report { Report, Summary }
import ./scanner { Batch, Scanner }
import ./script { Script }

// A crash often cuts a trace's last line short, so the faults before a stop are reported.
pub data Outcome { summary: Summary, faults: Report, stop: Text? }

pub fn Outcome.text(self) -> Text {
  warning = if @stop is none { "" } else { "INCOMPLETE: the replay stopped before the end.\n" }
  warning + @faults.text(@summary)
}

// After it's scanned, a piece goes through these in turn. Each has to get the pieces in order.
pub type Stage = resolve | replay | change_bytes

// What each stage has made of a piece.
pub type Parcel {
  batch: Batch = Batch {},
  events: Script = Script {},
  changes: Changes = Changes.new(),
}
  claim @batch.is_sound() and @events.is_sound()

pub fn Parcel.new() -> Parcel { Parcel {} }

pub type Checker {
  scanner: Scanner = Scanner.new(),
  ledger: Ledger = Ledger.new(),
  replay: Replay,
  arena: Arena = Arena.new(),
  faults: Report,
  stop: Stop? = none,
}
  claim @ledger.is_sound() and @replay.is_sound()

pub fn Checker.new(settings: heap.Settings, max_examples: Size) -> Checker {
  Checker { replay: Replay.new(settings), faults: Report.new(max_examples) }
}

// Takes whole lines through every stage. Returns false if they stop the replay.
pub fn Checker.add(edit self, text: [u8], edit scratch: Parcel) -> Bool {
  @scan(text, edit scratch)
  for stage in Stage.all { _ = @run(stage, edit scratch) }
  @stop is none
}

pub fn Checker.scan(edit self, text: [u8], edit parcel: Parcel) {
  @scanner.scan(text, edit parcel.batch)
}

// Returns false if no piece may follow this one, which still has to go through the later stages.
pub fn Checker.run(edit self, stage: Stage, edit parcel: Parcel) -> Bool {
  match stage {
    :resolve => {
      @ledger.resolve(parcel.batch, edit parcel.events)
      parcel.events.problem is none
    }
    :replay => {
      @stop = @replay.play(parcel.events, edit parcel.changes, fault => @faults.add(fault))
      @stop is none
    }
    :change_bytes => {
      @arena.apply(parcel.changes)
      true
    }
  }
}

pub fn Checker.finish(take self) -> Outcome {
  summary = Summary {
    counts: @replay.counts,
    settings: @replay.heap.settings,
    arena_size: @replay.heap.arena_size(),
    shadow_size: @replay.heap.shadow_size(),
    sites: @ledger.sites.keys(),
  }

  Outcome { summary, faults: @faults, stop: @stop.map(stop => stop.message()) }
}
