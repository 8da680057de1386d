import ./samples

// Each event is given as its row and its line. The scanner first learns the shapes in `lesson`.
fn scanned(text: [u8], lesson: [u8]) -> (List<(Int, Text)>, Size, Malformed?) {
  var scanner = Scanner.new(allows_stores: true), batch = Batch {}
  scanner.scan(lesson, edit batch)
  scanner.scan(text, edit batch)
  rows = batch.rows
  events = batch.allocs.map(
    alloc => shown(
      alloc.row,
      :alloc(rows[alloc.row].id(), rows[alloc.row].size(), batch.sites.key_at(alloc.site)),
    )
  )
    + batch.writes.map(row => match batch.wide_writes.first_where(wide => wide.row == row) {
      some(wide) => shown(row, :write(rows[row].id(), wide.offset, wide.length))
      none => shown(
        row,
        :write(rows[row].id(), Int(rows[row].extent().offset()), rows[row].extent().length()),
      )
    })
    + batch.frees.map(row => shown(row, :free(rows[row].id())))
    + List
      .filled_by(rows.size, row => row)
      .filter(row => batch.tags[row] == store_tag)
      .map(row => shown(row, :store(rows[row].id(), rows[row].size())))
  (events.sorted(), rows.size, batch.malformed)
}

fn parsed(text: [u8]) -> (List<(Int, Text)>, Size, Malformed?) {
  var events = List<(Int, Text)>()
  whole = text[..text.find_last('\n').map(at => at + 1) else 0]
  for row, line in whole.lines() {
    event = trace.parse(line, true) catch malformed { return (events, row, malformed) }
    if event is some(found) { events.push(shown(row, found)) }
  }

  (events, whole.lines().size, if whole == text { none } else { :no_newline })
}

fn shown(row: Int, event: Event) -> (Int, Text) {
  var line = ""
  event.add_to(edit line)
  (row, line)
}

// Lines near the end of a piece aren't read by their shapes.
const padding = "# {"-".repeat(70)}\n"

test "it reads odd traces as the parser does" (seed: Int, ids: samples.Ids, lines: u8) {
  text = samples.any_trace(seed, ids, lines)
  expect scanned(text, "") == parsed(text) and scanned(text, text) == parsed(text)
}

test "it reads any bytes as the parser does" (bytes: List<u8>, blank_lines: u8) {
  text = concat(["\n".repeat(blank_lines), bytes, each("", "\n")])
  expect scanned(text, text) == parsed(text)
}

const known_lines: List<Text> = [
  "write 1234567890123456 1 9",
  "write 1 12345678 87654321",
  "write 0xfedcba9876543210 0x1F 0",
  "\twrite 7  0xffffffff 99 # a",
  "store 0xfedcba9876543210 8",
  "store 4096 0xffffffff # a",
  "free 0x2000aB10\r",
  "alloc 12 4000 a",
  "alloc 0x1f 8 a/very/long/path/to/the/dispatcher/of/the/lift/queue.c:1187 #",
]

test "a line that's one byte away from a known one is read as the parser does" {
  line = known_lines[each(0..known_lines.size)]
  for at in 0..=line.size {
    for byte in concat(["\t\n\r #-/09:@AFG`afgx", [0, 0x10, 0x21, 0xb0, 0xe1]]) {
      var text = concat(["{line}\n{line}\n{line}\n{padding}"])
      text[2 * (line.size + 1) + at] = byte
      expect scanned(text, "") == parsed(text)
    }
  }
}

test "ordinary lines are read by their shapes" {
  line = known_lines[each(0..known_lines.size)]
  text = "{line}\n{padding}"
  var scanner = Scanner.new(allows_stores: true)
  var batch = Batch {}
  var rows = [Row.new(0)]
  var tags = [other_tag]
  scanner.scan(text, edit batch)
  expect read_known_shapes(
    text,
    scanner.starts,
    0,
    scanner.hints,
    scanner.shapes,
    edit rows,
    edit tags,
  ) == 1
  expect rows[0] == batch.rows[0]
}

test "a trace may have more shapes than the scanner keeps" {
  var text = ""
  for n in 0..2000 {
    text.add("{" ".repeat(n % 7)}write{" ".repeat(1 + n % 8)}{n}{" ".repeat(1 + n % 9)}2 3\n")
  }

  expect scanned(text, text) == parsed(text)
}
