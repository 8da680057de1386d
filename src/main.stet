// The command line.
import cli
import cores
import io
import settings
import system
import ./addresses { AddressRange }
import ./checker { Checker, Outcome, Parcel, Setup }
import ./generator
import ./heap
import ./input
import ./pipeline
import ./report
import ./size_classes { Bytes }

// Finds overruns and stale writes in a lift controller's memory trace.
type Command =
  | check(trace: cli.FileOrDash?, CheckOptions)  // replay a trace, or standard input, and report
  | generate(GenerateOptions)                    // print a made-up trace

Command is cli.Cli

data CheckOptions {
  red_zone: heap.RedZone = 32,                           // bytes on each side of a block
  quarantine: ByteCount = ByteCount { bytes: 8 << 20 },  // how much freed memory to hold back
  heap: ByteCount = ByteCount { bytes: 4 << 30 },        // how large the heap may grow
  examples: Size = 3,                                    // faults to show of each kind at each site
  addresses: AddressRange?,                              // where the heap is, for checking stores
  short_sites: Bool,                                     // drop folders from the names of sites
}

CheckOptions is cli.Cli {
  red_zone as "--red-zone BYTES",
  quarantine as "--quarantine SIZE",
  heap as "--heap SIZE",
  addresses as "--addresses FIRST-LAST"
}

fn CheckOptions.setup(self) -> Setup {
  heap_settings = heap.Settings {
    limit: @heap.bytes,
    red_zone: @red_zone,
    quarantine_budget: @quarantine.bytes,
  }

  Setup { settings: heap_settings, max_examples: @examples, addresses: @addresses }
}

data GenerateOptions {
  events: Size = 10_000,  // how many lines to print
  bugs: Size = 0,         // how many of them are bugs, each marked by a comment
  seed: Int = 1,          // the same seed gives the same trace
} where bugs == 0 or bugs < events, "--bugs must be less than --events"

GenerateOptions is cli.Cli

type ByteCount { bytes: Bytes }

ByteCount is Shown {
  fn text(self) -> Text { "{@bytes}" }
}

ByteCount is FromText {
  misfit = "must be a size such as 4096, 64K or 8M, up to 64G"

  fn read(text: Str) -> ByteCount? {
    ByteCount { bytes: try Bytes.of(try settings.SizeBase.binary.parse_size(text)) }
  }
}

type TraceChanged {}

// A smaller file is done before other cores would be of use.
const min_size_for_cores = 1 << 20

// Three stages have a core each, and this many are enough to keep them fed.
const max_cores = 6

const found_faults: u8 = 1
const bad_input: u8 = 2
const lost_output: u8 = 3

fn main() -> u8 {
  command = cli.read<Command>("liftheap") catch e { return cli.report(e) }
  match command {
    :check(file, options) => check(file?.path(), options)
    :generate(options) => generate(options)
  }
}

fn generate(options: GenerateOptions) -> u8 {
  plan = generator.Plan { events: options.events, bugs: options.bugs, seed: options.seed }
  io.with_stdout(add => generator.generate(plan, add)) catch e { return complain_of_output(e) }
  0
}

fn check(path: Path?, options: CheckOptions) -> u8 {
  // It passes just when a replay has run to the end, with at least one event and no fault, and its
  // report wasn't lost.
  claim (result == 0)
    == (io.with_stdout never failed and any check_input(_, _) returned replayed {
      counts = replayed.counts
      replayed.stop is none
        and counts.allocations + counts.writes + counts.frees > 0
        and replayed.faults.at_sites == 0
        and replayed.faults.strays == 0
    })

  var outcome = check_input(path, options.setup()) catch e {
    return match e {
      TraceChanged(_) =>
        complain(bad_input, "the trace changed while it was being checked; check a copy")
      io.Error(error) => complain(bad_input, "{error}")
    }
  }

  if outcome.stop is none and outcome.counts.events() == 0 {
    return complain(bad_input, "the trace has no events")
  }

  if options.short_sites { outcome.sites.shorten(outcome.faults.named_sites()) }
  io.with_stdout(add => add(report.text(outcome))) catch e { return complain_of_output(e) }

  if outcome.stop is some(reason) { return complain(bad_input, reason) }
  if outcome.faults.total() > 0 { found_faults } else { 0 }
}

// Fails if the input can't be opened, or if its file changes, whatever else stopped the replay.
fn check_input(path: Path?, setup: Setup) -> Outcome {
  file: io.File? = if path is some(name) { io.open(name) } else { io.open_stdin() }
  version = input.version_of(file)
  outcome = if file is some(opened) and version?.size is some(size) and size >= min_size_for_cores {
    pipeline.check(opened, size, pipeline.Plan { setup, cores: min(cores.count(), max_cores) })
  } else {
    reader = if file is some(opened) { opened.reader() } else { io.stdin() }
    check_stream(reader, setup)
  }

  if input.version_of(file) != version { fail TraceChanged {} }
  outcome
}

fn check_stream(take reader: io.Reader, setup: Setup) -> Outcome {
  var checker = Checker.new(setup), scratch = Parcel.new()
  input.each_piece(reader, piece => checker.add(piece, edit scratch)) catch e {
    return Outcome { ..checker.finish(), stop: "{e}" }
  }

  checker.finish()
}

fn complain_of_output(error: io.Error) -> u8 { complain(lost_output, "output was lost: {error}") }

fn complain(exit_code: u8, message: Str) -> u8 {
  io.report(exit_code, "liftheap: {system.unquoted_line(message)}")
}
