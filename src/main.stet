// The command line. This is the only module that reads or writes anything.
import cli
import io
import settings
import system
import ./generator
import ./heap
import ./replay { Problem, Replay }
import ./report { Report }
import ./size_classes { Bytes }
import ./trace

// Finds overruns and stale writes in a lift controller's memory trace.
type Command =
  | check(trace: cli.FileOrDash?, CheckOptions)  // replay a trace, or standard input, and report
  | generate(GenerateOptions)                    // print a made-up trace

Command is cli.Cli

data CheckOptions {
  red_zone: heap.RedZone = 32,                           // bytes on each side of a block
  quarantine: ByteCount = ByteCount { bytes: 8 << 20 },  // how much freed memory to hold back
  heap: ByteCount = ByteCount { bytes: 4 << 30 },        // how large the heap may grow
  examples: Size = 3,                                    // faults to show of each kind at each site
}

CheckOptions is cli.Cli {
  red_zone as "--red-zone BYTES", quarantine as "--quarantine SIZE", heap as "--heap SIZE"
}

data GenerateOptions {
  events: Size = 10_000,  // how many lines to print
  bugs: Size = 0,         // how many of them are bugs, each marked by a comment
  seed: Int = 1,          // the same seed gives the same trace
} where bugs == 0 or bugs < events, "--bugs must be less than --events"

GenerateOptions is cli.Cli

type ByteCount { bytes: Bytes }

ByteCount is Shown {
  fn text(self) -> Text { "{@bytes}" }
}

ByteCount is FromText {
  misfit = "must be a size such as 4096, 64K or 8M, up to 64G"

  fn read(text: Str) -> ByteCount? {
    ByteCount { bytes: try Bytes.of(try settings.SizeBase.binary.parse_size(text)) }
  }
}

const found_faults: u8 = 1
const bad_input: u8 = 2
const lost_output: u8 = 3

fn main() -> u8 {
  command = cli.read<Command>("liftheap") catch e { return cli.report(e) }
  match command {
    :check(file, options) => check(file?.path(), options)
    :generate(options) => generate(options)
  }
}

fn generate(options: GenerateOptions) -> u8 {
  plan = generator.Plan { events: options.events, bugs: options.bugs, seed: options.seed }
  io.with_stdout(add => generator.generate(plan, add)) catch e { return complain_of_output(e) }
  0
}

fn check(path: Path?, options: CheckOptions) -> u8 {
  reader = io.reader_or_stdin(path) catch e { return complain(bad_input, "{e}") }
  var run = Replay.new(heap.Settings {
    limit: options.heap.bytes,
    red_zone: options.red_zone,
    quarantine_budget: options.quarantine.bytes,
  })

  // A crash often cuts a trace's last line short, so the faults before a bad line are reported.
  var faults = Report.new(options.examples)
  stop = replay_lines(reader, edit run, edit faults)
  warning = if stop is none { "" } else { "INCOMPLETE: the replay stopped before the end.\n" }
  io.with_stdout(add => add(warning + faults.text(run))) catch e { return complain_of_output(e) }

  if stop is some(reason) { return complain(bad_input, reason) }
  if faults.count > 0 { found_faults } else { 0 }
}

// Returns the reason if it has to stop before the end of the trace.
fn replay_lines(take reader: io.Reader, edit run: Replay, edit faults: Report) -> Text? {
  var line_number = 0
  reader.each_line(line => {
    line_number += 1
    event = trace.parse(line) else return
    if run.apply(event, line_number) is some(fault) { faults.add(fault) }
  }) catch e {
    return match e {
      trace.Malformed(malformed) => "line {line_number}: {malformed.message}"
      Problem(problem) => "line {line_number}: {explain(problem)}"
      io.Error(error) => "{error}"
    }
  }

  none
}

fn explain(problem: Problem) -> Text {
  match problem {
    :never_allocated => "no block with this id has been allocated"
    :still_live(since) => "this id is still in use by the block from line {since}"
    :heap_full => "the heap has no room for this block within the limit set by --heap"
  }
}

fn complain_of_output(error: io.Error) -> u8 { complain(lost_output, "output was lost: {error}") }

fn complain(exit_code: u8, message: Str) -> u8 {
  io.report(exit_code, "liftheap: {system.unquoted_line(message)}")
}
