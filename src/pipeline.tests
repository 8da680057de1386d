import random
import system { FakeDisk }
import ./addresses { AddressRange }
import ./generator
import ./heap
import ./plain
import ./plain_text
import ./report
import ./samples
import ./store_samples { Layout }

with Fs, Disk, FileInfo, FileControl = FakeDisk.new()

fn file_of(text: [u8]) -> io.File {
  io.save("trace", text)
  io.open("trace")
}

fn plan_for(seed: Int, cores: Int, piece_size: Size) -> Plan {
  setup = Setup { settings: samples.any_settings(seed), max_examples: 1000 }
  Plan { setup, cores, piece_size }
}

fn any_plan(seed: Int, cut: u8) -> Plan { plan_for(seed, 1 + seed.floor_mod(5), 1 + Int(cut)) }

fn check_text(text: [u8], plan: Plan) -> Outcome { check(file_of(text), text.size, plan) }

fn plain_result(text: [u8], setup: Setup) -> plain.Expected {
  plain.check(text, setup.settings, setup.max_examples, setup.addresses)
}

fn expect_plain(outcome: Outcome, text: [u8], plan: Plan) {
  expected = plain_result(text, plan.setup)
  expect outcome.stop == expected.stop and report.text(outcome) == expected.text
}

test "any cores and pieces give the plain report" (
  seed: Int,
  ids: samples.Ids,
  lines: u8,
  cut: u8,
) {
  text = samples.any_trace(seed, ids, lines)
  plan = any_plan(seed, cut)
  expect_plain(check_text(text, plan), text, plan)
}

test "any cores and pieces give the plain report of stores" (
  seed: Int,
  layout: Layout,
  lines: u8,
  cut: u8,
) {
  text = store_samples.any_trace(seed, layout, lines)
  var plan = any_plan(seed, cut)
  plan.setup.addresses = layout.range()
  expect_plain(check_text(text, plan), text, plan)
}

test "any cores and pieces give the plain report with short names" (
  seed: Int,
  ids: samples.Ids,
  lines: u8,
  cut: u8,
) {
  // The sites get the same end, so that any that's named, or isn't, can change another's name.
  text = samples.any_trace(seed, ids, lines)
    .replace("door.c:41", "ramp.c:7")
    .replace("door.c:42", `lift\motor/ramp.c:7`)
    .replace("queue.c:1187", "cabin/ramp.c:7")
  var plan = any_plan(seed, cut)
  plan.setup.max_examples = each(0, 1, 99)
  expected = plain_result(text, plan.setup)
  var outcome = check_text(text, plan)
  outcome.sites.shorten(outcome.faults.named_sites())
  expect report.text(outcome) == plain_text.with_short_sites(expected.text, expected.sites)
}

// This searches the sites for a heading, as its reader would.
test "a short name leads to just one replayed site, however the replay stops" (seed: Int, cut: u8) {
  var rng = random.new(seed)
  folders: List<Text> = ["a/", "b/", `a\`, "/"]
  sites = List.filled_by(
    7,
    _ => List.filled_by(rng.below(4), _ => folders[rng.below(folders.size)]).join("") + "f",
  )

  // Each stage can stop the replay, here at the sixth site. The first has the only fault.
  stopper =
    each("160 8 SITE x", "100 8 SITE", "101 8 SITE", "160 99999999 SITE", "160 0xffffffffff SITE")
  var text = "alloc 100 8 {sites[0]}\nwrite 100 8 1\n"
  for k in 1..5 { text.add("alloc 1{k}0 8 {sites[k]}\nfree 1{k}0\n") }
  text.add("alloc {stopper.replace("SITE", sites[5])}\nalloc 170 8 {sites[6]}\n")

  var plan = any_plan(seed, cut)
  if stopper.starts_with("101") {
    plan.setup.addresses = AddressRange { first: 100, last: 199 }
  }

  var outcome = check_text(text, plan)
  outcome.sites.shorten(outcome.faults.named_sites())
  heading = report.text(outcome)
      .lines()
      .first_where(line => line.ends_with(": 1 fault"))
      .map(line => copy line)
    else panic("the fault has a heading")

  shown = heading.trim_suffix(": 1 fault")
  found = sites[..5].filter(
    site => site == shown or site.ends_with("/{shown}") or site.ends_with("\\{shown}")
  )
  expect shown == sites[0] or Set.of(found).keys() == [sites[0]]
  expect shown.bytes == plain_text.short_name(sites[0], sites[..5].map(site => copy site.bytes))
}

test "every cut of an odd trace gets the plain report, on any cores" {
  set_time_limit(120s)
  seed = each(0..4)
  whole = concat([each("", "\u{feff}"), samples.any_trace(seed, :mixed, 10)])
  for size in 0..=whole.size {
    (text, plan) = (whole[..size], plan_for(seed, 1 + size % 4, 1 + size % 61))
    expect_plain(check_text(text, plan), text, plan)
  }
}

// This goes by the generator's marks, and not by the plain checker.
test "no cut invents a fault, hides one on a whole line, or passes for the end of a line" {
  set_time_limit(120s)
  var whole = List<u8>()
  generator.generate(
    generator.Plan { events: 60, bugs: each(0, 12), seed: 1 },
    piece => whole.extend(piece),
  )

  settings = heap.Settings { limit: 1 << 30, red_zone: 32, quarantine_budget: 1000 }
  var lines = 0, bugs = 0, line_start = 0
  for at, byte in whole {
    if byte == '\n' {
      lines += 1
      bugs += Int(whole[line_start..at].contains("# planted"))
      line_start = at + 1
    }

    plan = Plan { setup: Setup { settings, max_examples: 0 }, cores: 1 + at % 4, piece_size: 300 }
    outcome = check_text(whole[..at + 1], plan)
    expect outcome.counts.events() == lines
    expect outcome.faults.at_sites == bugs and (outcome.stop is none) == (byte == '\n')
  }
}

test "the cores may take their turns in any order" {
  set_time_limit(120s)
  text = samples.any_trace(1, :mixed, 60) + each("", "\nfree 999\nfree 1\n" + "free 2\n".repeat(50))
  plan = plan_for(1, 4, 50)
  file = file_of(text)
  outcome = simulate(only: [], () => check(file, text.size, plan))
  expect_plain(outcome, text, plan)
}

test "the cores may take their turns in any order, with stores on both sides of a stop" {
  set_time_limit(120s)
  stores = "store 0 1\nstore 900 1\nstore 108 1\nstore 104 4\n".repeat(8)
  text = "alloc 100 8 a\n{stores}{each("", "alloc 101 1 a", "alloc 200 99999999 a")}\n{stores}"
  var plan = plan_for(1, 4, 50)
  plan.setup.addresses = AddressRange { first: 100, last: 1 << 40 }
  file = file_of(text)
  outcome = simulate(only: [], () => check(file, text.size, plan))
  expect_plain(outcome, text, plan)
}

test "a line may be longer than many pieces, and follow a byte-order mark" {
  text = "alloc 1 8 {"a".repeat(2000)}\nwrite 1 8 1\n# {"b".repeat(700)}{each("", "\n")}"
  plan = plan_for(1, 3, each(1, 2, 3, 4, 100, 2013, 2014, 2015))
  expect_plain(check_text("\u{feff}{text}", plan), text, plan)
}

test "a file that has shrunk stops the replay, unless a line has already" {
  (line, reason) = each(("", "busy"), ("free 2", "line 3: no block"))
  text = "alloc 1 8 a\nwrite 1 8 1\n{line}\n{"\n".repeat(1000)}"
  outcome = check(file_of(text), text.size + 1, plan_for(1, each(1, 4), 100))
  expect outcome.faults.at_sites == 1 and outcome.stop is some(stop) and stop.contains(reason)
}

test "a read that fails before any fault doesn't pass for a clean trace" {
  text = "alloc 1 8 a\n{"\n".repeat(1000)}"
  outcome = check(file_of(text), text.size + 1, plan_for(1, each(1, 4), 100))
  expect report.text(outcome).contains("\nNo faults found before the stop.\n")
}

// A report can't show whether the last stage was run, so this watches the schedule itself.
test "each stage is given every piece once, in order" (seed: Int, pieces: u8, last: u8?) {
  var rng = random.new(seed)
  (count, stopping_stage) = (rng.between(1, 6), Stage.all[rng.below(2)])
  var schedule = Schedule {
    changed: tasks.Notify.new(),
    cores: count,
    pieces,
    spare: List.filled_by(parcels_per_core * count, _ => Box.of(Parcel.new())),
  }

  var given = Stage.all.map(_ => List<Int>()), running = List.filled_by(count, core => core)
  var jobs: List<Job?> = List.filled_by(count, _ => none)
  while not running.is_empty() {
    at = rng.below(running.size)
    core = running[at]
    match take schedule.next_turn(core, jobs[core].take()) {
      :work(job) => {
        if job.stage is some(stage) { given[Int(stage)].push(job.piece) }
        stops = job.stage == stopping_stage and last is some(piece) and job.piece == piece
        jobs[core] = Job { ..job, stops }
      }
      :wait => {}
      :finish => _ = running.swap_remove(at)
    }
  }

  // A stage before the one that stopped may have run ahead.
  end = if last is some(piece) { min(Int(pieces), Int(piece) + 1) } else { Int(pieces) }
  for stage, own in given {
    expect own == List.filled_by(own.size, piece => piece)
    expect own.size == end or (stage < Int(stopping_stage) and end < own.size <= pieces)
  }
}
