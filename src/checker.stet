// Checks a trace a piece at a time.
import ./heap
import ./faults { Problem, Stop }
import ./replay { Replay }
import ./report { Report, Summary }
import ./trace

// A crash often cuts a trace's last line short, so the faults before a stop are reported.
pub data Outcome { summary: Summary, faults: Report, stop: Text? }

pub fn Outcome.text(self) -> Text {
  warning = if @stop is none { "" } else { "INCOMPLETE: the replay stopped before the end.\n" }
  warning + @faults.text(@summary)
}

pub type Checker { replay: Replay, faults: Report, lines: Size = 0, stop: Stop? = none }

pub fn Checker.new(settings: heap.Settings, max_examples: Size) -> Checker {
  Checker { replay: Replay.new(settings), faults: Report.new(max_examples) }
}

// `text` is whole lines. Returns false once the replay has stopped.
pub fn Checker.add(edit self, text: [u8]) -> Bool {
  for line in text.lines() {
    if @stop is not none { break }
    @lines += 1
    @add_line(line) catch problem { @stop = Stop { line: @lines, problem } }
  }

  @stop is none
}

fn Checker.add_line(edit self, line: [u8]) {
  event = (trace.parse(line) catch e { fail Problem.malformed(e) }) else return
  if @replay.apply(event, @lines) is some(fault) { @faults.add(fault) }
}

pub fn Checker.finish(take self) -> Outcome {
  summary = Summary {
    counts: @replay.counts,
    settings: @replay.heap.settings,
    arena_size: @replay.heap.arena_size(),
    shadow_size: @replay.heap.shadow_size(),
    sites: @replay.sites.keys(),
  }

  Outcome { summary, faults: @faults, stop: @stop.map(stop => stop.message()) }
}
