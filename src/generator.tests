import ./heap
import ./stages

fn lines_of(plan: Plan) -> List<Text> {
  var bytes = List<u8>()
  generate(plan, piece => bytes.extend(piece))
  bytes.lines().map(line => line.utf8_lossy())
}

// Returns the line and the site of each fault.
fn faults_in(lines: [Text], quarantine_budget: u16) -> List<(Int, Text)> {
  settings = heap.Settings { limit: 1 << 30, red_zone: 16, quarantine_budget }
  stages.faults_in(lines.chunks(100).map(piece => piece.join("\n") + "\n"), settings)
    .map(((fault, site)) => (fault.line, site))
}

test "a trace has as many events as were asked for, and is clean" (events: u8, seed: Int) {
  lines = lines_of(Plan { events, seed })
  expect lines.size == events and faults_in(lines, 500) == []
}

test "a long trace is clean, and uses every site" {
  lines = lines_of(Plan { events: 20_000, seed: 1 })
  expect lines.size == 20_000 and faults_in(lines, each(0, 60_000)) == []
  expect Use.all.all(use => lines.any(line => line.ends_with(use.site)))
}

test "the seed decides the trace" {
  expect lines_of(Plan { events: 50, seed: 1 }) == lines_of(Plan { events: 50, seed: 1 })
  expect lines_of(Plan { events: 50, seed: 1 }) != lines_of(Plan { events: 50, seed: 2 })
}

// Returns the line and the site of each bug, going by the comments alone.
fn marked_in(lines: [Text]) -> List<(Int, Text)> {
  var marked = List<(Int, Text)>()
  for index, line in lines {
    if line.contains("# planted") and line.cut_last(' ').1 is some(site) {
      marked.push((index + 1, site))
    }
  }

  marked
}

test "the faults are exactly the marked bugs" (bugs: u8, others: u8, seed: Int, budget: u16) {
  events = 1 + Int(bugs) + others
  lines = lines_of(Plan { events, bugs, seed })
  expect lines.size == events and marked_in(lines).size == bugs
  expect faults_in(lines, budget) == marked_in(lines)
}

test "a long trace has every kind of bug, and all are found with or without a quarantine" {
  lines = lines_of(Plan { events: 20_000, bugs: 600, seed: 1 })
  expect Bug.all.all(bug => lines.any(line => line.contains("# planted {bug.name} ")))
  expect marked_in(lines).size == 600 and faults_in(lines, each(0, 60_000)) == marked_in(lines)
}
