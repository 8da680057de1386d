// Parses a piece of a trace into a batch, with its events sorted by kind. Later stages then take
// one kind at a time, and needn't branch on an order that no processor could predict.
part proofs/scanner

import masks
import cpu/simd512
import ./meaning { Line, is_cut_short, name_of }
import ./shapes {
  Row, Shape, Window, alloc_tag, free_tag, last_alloc_tag, other_tag, store_tag, width, window_at,
  write_tag,
}
import ./trace { BlockId, Event, Malformed }

// A line's position in its batch.
pub type RowId = u32

// `site` is a position in the batch's `sites`.
pub data Alloc { row: RowId = 0, site: u32 = 0 }

// A write whose numbers don't fit in its row, where it appears as a write of no bytes.
pub data WideWrite { row: RowId, offset: Int, length: u64 }

// The write that the store in this row stands for.
pub data OwnedStore { row: RowId, id: BlockId, offset: Int, length: u64 }

// There's a row for each line, up to the first that's malformed.
pub data Batch {
  rows: List<Row> = [],
  tags: List<u8> = [],
  allocs: List<Alloc> = [],
  writes: List<RowId> = [],
  wide_writes: List<WideWrite> = [],
  frees: List<RowId> = [],
  sites: Map<List<u8>, ()> = Map(),
  malformed: Malformed? = none,
  lines: ProofOnly<List<Line>> = proof_only([]),  // This is what the rest says of each line.
}

// Whether the lists agree with each other, and with `lines`.
pub spec fn Batch.is_sound(self) -> Bool { @has_sound_lists() and @has_right_lines() }

pub spec fn Batch.has_right_lines(self) -> Bool {
  @lines.size == @rows.size
    and (every row, line in @lines {
      (tag, id) = (@tags[row], @rows[row].id())
      match line {
        :blank => tag == other_tag
        :alloc(own, size, _) => tag >= alloc_tag and own == id and size == @rows[row].size()
        :free(own) => tag == free_tag and own == id
        :store(address, length) =>
          tag == store_tag and address == id and length == @rows[row].size()
        :write(own, offset, length) => tag == write_tag
          and own == id
          and ((offset == @rows[row].extent().offset() and length == @rows[row].extent().length())
            or any wide in @wide_writes { wide.row == row })
      }
    })
    and (every alloc in @allocs {
      @lines[alloc.row] is :alloc(_, _, site) and site == name_of(@sites, alloc.site)
    })
    and every wide in @wide_writes {
      wide.row >= @rows.size
        or (@lines[wide.row] is :write(_, offset, length)
          and offset == wide.offset
          and length == wide.length)
    }
}

pub spec fn Batch.has_sound_lists(self) -> Bool {
  @tags.size == @rows.size
    and are_rows(@writes, @tags, write_tag, write_tag)
    and are_rows(@frees, @tags, free_tag, free_tag)
    and are_rows(@allocs.map(alloc => alloc.row), @tags, alloc_tag, last_alloc_tag)
    and are_wide(@wide_writes, @rows, @tags)
}

// Whether `rows` has just the rows whose tags are from `low` to `high`, in order.
pub spec fn are_rows(rows: [RowId], tags: [u8], low: u8, high: u8) -> Bool {
  (every j, row in rows {
    row < tags.size and low <= tags[row] <= high and every i in 0..j { rows[i] < row }
  })
    and every at, tag in tags {
      not low <= tag <= high or any row in rows { row == at }
    }
}

// Those after a malformed line don't count.
pub spec fn are_wide(writes: [WideWrite], rows: [Row], tags: [u8]) -> Bool {
  tags.size == rows.size and every j, wide in writes {
    (wide.offset != 0 or wide.length != 0)
      and (wide.row >= rows.size
        or (tags[wide.row] == write_tag and rows[wide.row].extent() == shapes.no_extent))
      and every i in 0..j { writes[i].row < wide.row }
  }
}

const max_shapes = 256
const hint_bits = 14
const tail_bits = 10

// What follows an allocation's size, as it was last seen at `start` in the text.
type Tail { start: Size = 0, size: u32 = 0, site: u32 = 0 }

pub type Scanner {
  allows_stores: Bool,
  shapes: List<Shape> = List.filled(max_shapes, Shape.blank()),
  shape_by_key: Map<u32, ()> = Map(),
  hints: List<u8> = List.filled(1 << hint_bits, 0),  // This guesses a shape from its key's hash.
  tails: List<Tail> = List.filled(1 << tail_bits, Tail {}),

  // The rest is scratch space for one piece.
  starts: List<Size> = [],
  alloc_rows: List<RowId> = [],
  parsed_sites: List<u32> = [],  // These are the sites of the allocations that had no shape.
}

pub fn Scanner.new(allows_stores: Bool = false) -> Scanner { Scanner { allows_stores } }

// Any bytes after the last LF are a malformed line, and aren't parsed. This replaces what the batch
// held, and reuses its memory.
pub fn Scanner.scan(edit self, text: [u8], edit batch: Batch) {
  claim batch.is_sound()
  claim if is_cut_short(text) { batch.malformed is not none }

  lines = find_lines(text, edit @starts)
  resize(edit batch.rows, lines, Row.new(0))
  resize(edit batch.tags, lines, other_tag)
  batch.wide_writes.clear()
  batch.sites.clear()
  batch.malformed = if text.is_empty() or text.last() == '\n' { none } else { :no_newline }
  @parsed_sites.clear()

  var row: Size = 0
  loop {
    invariant row <= lines and batch.rows.size == lines
    invariant are_wide(batch.wide_writes, batch.rows, batch.tags)
    invariant every wide in batch.wide_writes { wide.row < row }

    row = read_known_shapes(text, @starts, row, @hints, @shapes, edit batch.rows, edit batch.tags)
    if row == lines { break }
    @parse_line(text, row, edit batch) catch malformed {
      batch.stop_at(row, malformed)
      break
    }

    row += 1
  }

  list_rows(batch.tags, alloc_tag, last_alloc_tag, edit @alloc_rows)
  @find_sites(text, edit batch)
  list_rows(batch.tags, write_tag, write_tag, edit batch.writes)
  list_rows(batch.tags, free_tag, free_tag, edit batch.frees)
  spec listed = batch
  batch.lines = proof_only(lines_in(batch))
  proof lines_are_sound(listed, batch)
}

fn Batch.stop_at(edit self, row: Size, malformed: Malformed) {
  @rows.truncate(row)
  @tags.truncate(row)
  @malformed = malformed
}

// Drops the lines from `end` on, from a batch that has been scanned.
pub fn Batch.cut_at(edit self, end: Size) {
  proved require @is_sound() and end <= @rows.size
  claim @is_sound() and @lines == (old @lines)[..end] and @malformed is none

  @lines = proof_only(@lines[..end])
  @rows.truncate(end)
  @tags.truncate(end)
  @allocs.retain(alloc => alloc.row < end)
  @writes.retain(row => row < end)
  @frees.retain(row => row < end)
  @malformed = none
}

// Leaves the batch as if the trace had these writes in place of their stores.
pub fn Batch.replace_stores(edit self, stores: [OwnedStore]) {
  proved require @is_sound() and every j, store in stores {
    @lines.get(store.row) is some(:store(_, _)) and every i in 0..j { stores[i].row < store.row }
  }

  claim @is_sound() and are_replaced(@lines, old @lines, stores) and @malformed == old @malformed

  for k, store in stores {
    invariant @is_sound_but_for_order() and are_replaced(@lines, old @lines, stores[..k])

    @set_write(store.row, store.id, store.offset, store.length)
    @lines = proof_only(with_line(@lines, store))
  }

  @wide_writes.sort_by(wide => wide.row)
  list_rows(@tags, write_tag, write_tag, edit @writes)
}

inline fn Batch.set_write(edit self, row: Size, id: BlockId, offset: Int, length: u64) {
  @tags[row] = write_tag
  if u32.of(offset) is some(first) and u32.of(length) is some(second) {
    @rows[row] = Row.new(id, u64(shapes.extent_of(first, second)))
  } else {
    @rows[row] = Row.new(id)
    @wide_writes.push(WideWrite { row: u32(row), offset, length })
  }
}

// The items that it keeps are left as they were.
pub fn resize<T: Copy>(edit items: List<T>, size: Size, filler: T) {
  from filler
  claim items.size == size

  // Batches are all much the same size, so with a little to spare a list is seldom moved.
  if items.is_empty() { items.reserve(size + size / 4) }
  if size < items.size { items.truncate(size) } else { items.grow_to(size, filler) }
}

// Returns how many whole lines there are. Line i runs from `starts[i]` up to its LF, which is at
// `starts[i + 1] - 1`.
simd fn find_lines(text: [u8], edit starts: List<Size>) -> Size {
  var count: Size = 1
  whole = text.size / 64 * 64
  for from in 0..whole by 1024 {
    if starts.size < count + 1024 { starts.grow_to(count + 1024, 0) }
    count += mark_starts(text, from, min(from + 1024, whole), edit starts[count..])
  }

  if starts.size < count + 64 { starts.grow_to(count + 64, 0) }
  for at in whole..text.size {
    starts[count] = at + 1
    count += Int(text[at] == '\n')
  }

  count - 1
}

inline fn mark_starts(text: [u8], from: Size, to: Size, edit starts: [Size]) -> Size {
  var count: Size = 0
  for at in from..to by 64 {
    block = text[at..at + 64]
    var bytes = [u8(0); 64]
    for k in 0..64 { bytes[k] = block[k] }
    var ends = masks.bitmask_x64(k => bytes[k] == '\n')
    edit found = starts[count..count + 64]
    count += ends.count_ones()

    // A block seldom has more lines than this, and storing too many is cheaper than a branch.
    for k in 0..5 {
      found[k] = at + 1 + masks.first_set_bit(ends)
      ends = masks.clear_first_set_bit(ends)
    }

    var k = 5
    while ends != 0 {
      found[k] = at + 1 + masks.first_set_bit(ends)
      ends = masks.clear_first_set_bit(ends)
      k += 1
    }
  }

  count
}

inline fn hint_for(key: u32) -> Size { Int((key *% 0x9e37_79b1) >> (32 - hint_bits)) }

// Reads the lines from `first` on, and returns the first that it can't.
simd fn read_known_shapes(
  text: [u8],
  starts: [Size],
  first: Size,
  hints: [u8],
  known: [Shape],
  edit rows: [Row],
  edit tags: [u8],
) -> Size {
  require starts.size > rows.size, tags.size == rows.size
  require hints.size == 1 << hint_bits, known.size == max_shapes
  claim first > rows.size or first <= result <= rows.size
  claim every row in 0..min(first, rows.size) {
    rows[row] == (old rows)[row] and tags[row] == (old tags)[row]
  }

  simd512.enable()
  var end = rows.size
  while end > first and starts[end - 1] > text.size - width { end -= 1 }

  // Two short loops keep more lines in flight than one long one. They start with a few lines, since
  // a line that has no shape is often followed by another.
  var guesses = [u8(0); 256], from = first
  while from < end {
    count = min(min(1 + 8 * (from - first), 256), end - from)
    here = starts[from..from + count + 1]
    for k in 0..count {
      guesses[k] = hints[hint_for(shapes.key_of(window_at(text, here[k]), here[k + 1] - here[k]))]
    }

    edit rows_here = rows[from..from + count]
    edit tags_here = tags[from..from + count]
    for k in 0..count {
      shape = known[guesses[k]]
      if not shape.read(window_at(text, here[k]), edit rows_here[k]) { return from + k }
      tags_here[k] = shape.tag
    }

    from += count
  }

  end
}

fn Scanner.parse_line(edit self, text: [u8], row: Size, edit batch: Batch) {
  proved require are_wide(batch.wide_writes, batch.rows, batch.tags)
  proved require every wide in batch.wide_writes { wide.row < row }
  claim batch.rows.size == old batch.rows.size
    and are_wide(batch.wide_writes, batch.rows, batch.tags)
  claim every wide in batch.wide_writes { wide.row <= row }

  start = @starts[row]
  batch.tags[row] = other_tag
  event = trace.parse(text[start..@starts[row + 1] - 1], @allows_stores) else return
  if start <= text.size - width {
    @learn(window_at(text, start), event, @starts[row + 1] - start)
  }

  match event {
    :alloc(id, size, site) => {
      batch.rows[row] = Row.new(id, size)
      batch.tags[row] = alloc_tag
      @parsed_sites.push(u32(batch.sites.position_or_insert(site, ())))
    }
    :write(id, offset, length) => batch.set_write(row, id, offset, length)
    :store(address, length) => {
      batch.rows[row] = Row.new(address, length)
      batch.tags[row] = store_tag
    }
    :free(id) => {
      batch.rows[row] = Row.new(id)
      batch.tags[row] = free_tag
    }
  }
}

fn Scanner.learn(edit self, window: Window, event: Event, length: Int) {
  shape = Shape.learn(window, event) else return
  key = shapes.key_of(window, length)
  if @shape_by_key.size == max_shapes { @shape_by_key.clear() }
  position = @shape_by_key.position_or_insert(key, ())
  @shapes[position] = shape
  @hints[hint_for(key)] = u8(position)
}

// For each mask of eight bits, this lists those that are set.
type SetBits = List<[u8; 8]>
  where it.size == 256 and every mask, bits in it { are_set_bits(bits, u8(mask)) }

fn are_set_bits(bits: [u8; 8], mask: u8) -> Bool {
  count = mask.count_ones()
  (every j in 0..count {
    bits[j] < 8 and (mask >> bits[j]) & 1 == 1 and every i in 0..j { bits[i] < bits[j] }
  })
    and every bit in 0..8 {
      (mask >> bit) & 1 == 0 or any j in 0..count { bits[j] == bit }
    }
}

const set_bits: SetBits = List.filled_by(256, mask => {
  var bits = [u8(0); 8]
  for k, bit in List.filled_by(8, bit => bit).filter(bit => (mask >> bit) & 1 == 1) {
    bits[k] = u8(bit)
  }

  bits
})

// Lists the rows whose tags are from `low` to `high`.
simd fn list_rows(tags: [u8], low: u8, high: u8, edit rows: List<RowId>) {
  claim are_rows(rows, tags, low, high)

  whole = tags.size / 32 * 32
  var total: Size = 0
  for at in 0..whole by 32 { total += tags_between(tags, at, low, high).count_ones() }
  resize(edit rows, total + 32, 0)

  var count: Size = 0
  for at in 0..whole by 32 {
    mask = tags_between(tags, at, low, high)
    spec before = rows[..count]
    list_bits(mask, at, edit rows[count..count + 32])
    proof rows_are_added(before, rows[count..count + mask.count_ones()], tags, low, high, mask, at)
    count += mask.count_ones()
  }

  rows.truncate(count)
  for row in whole..tags.size {
    invariant are_rows(rows, tags[..row], low, high)

    if low <= tags[row] <= high { rows.push(u32(row)) }
  }
}

// Lists `at + k` for each bit k that's set, and may change the items after those.
inline fn list_bits(mask: u32, at: Size, edit found: [RowId]) {
  require found.size == 32, at % 32 == 0
  claim are_bits(found[..mask.count_ones()], mask, at, 32)

  for part in 0..4 {
    invariant are_bits(found[..ones_in(mask, part)], mask, at, 8 * part)

    bits = set_bits[u8.wrap(mask >> (8 * part))]
    before = (mask & ((u32(1) << (8 * part)) - 1)).count_ones()
    first = u32(at + 8 * part)
    var listed = [u32(0); 8]
    for k in 0..8 { listed[k] = first | u32(bits[k]) }
    spec earlier = found[..before]
    found[before..before + 8].copy_from(listed)
    proof byte_is_added(earlier, listed, bits, mask, at, part)
  }
}

inline fn tags_between(tags: [u8], at: Size, low: u8, high: u8) -> u32 {
  claim at + 32 <= tags.size
    and every k in 0..32 { has_bit32(result, k) == (low <= tags[at + k] <= high) }

  window = window_at(tags, at)
  masks.bitmask_x32(k => (window[k] >= low) & (window[k] <= high))
}

// A shape stops short of the site, so the rest of an allocation's line is parsed here, unless an
// earlier one ended with the same bytes.
fn Scanner.find_sites(edit self, text: [u8], edit batch: Batch) {
  proved require are_rows(@alloc_rows, batch.tags, alloc_tag, last_alloc_tag)
  proved require are_wide(batch.wide_writes, batch.rows, batch.tags)
  claim are_rows(batch.allocs.map(alloc => alloc.row), batch.tags, alloc_tag, last_alloc_tag)
  claim are_wide(batch.wide_writes, batch.rows, batch.tags)

  resize(edit batch.allocs, @alloc_rows.size, Alloc {})
  @tails.fill(Tail {})
  var next: Size = 0, parsed: Size = 0
  loop {
    next = read_known_tails(text, @starts, batch.tags, @tails, @alloc_rows, next, edit batch.allocs)
    row = @alloc_rows.get(next) else return
    if batch.tags[row] == alloc_tag {
      batch.allocs[next] = Alloc { row, site: @parsed_sites[parsed] }
      parsed += 1
    } else {
      (start, end) = (@starts[row] + batch.tags[row], @starts[row + 1] - 1)
      name = trace.parse_site(text[start..end]) else {
        batch.allocs.truncate(next)
        return batch.stop_at(row, :bad_alloc)
      }

      site = u32(batch.sites.position_or_insert(name, ()))
      batch.allocs[next] = Alloc { row, site }
      if u32.of(end - start) is some(size) {
        @tails[tail_hash(text, start, end)] = Tail { start, size, site }
      }
    }

    next += 1
  }
}

// Fills in the allocations from `first` on, and returns the first that it can't.
simd fn read_known_tails(
  text: [u8],
  starts: [Size],
  tags: [u8],
  tails: [Tail],
  rows: [RowId],
  first: Size,
  edit allocs: [Alloc],
) -> Size {
  require allocs.size == rows.size, tails.size == 1 << tail_bits, starts.size > tags.size
  proved require first <= rows.size and every k in 0..first { allocs[k].row == rows[k] }
  claim result <= rows.size and every k in 0..result { allocs[k].row == rows[k] }

  for next in first..rows.size {
    row = Int(rows[next])
    tag = tags[row]
    (start, end) = (starts[row] + tag, starts[row + 1] - 1)
    if tag == alloc_tag or start >= end or end < 8 or end > text.size - width { return next }

    tail = tails[tail_hash(text, start, end)]
    if tail.size != end - start or not repeats(text, tail.start, start, end - start) { return next }
    allocs[next] = Alloc { row: rows[next], site: tail.site }
  }

  rows.size
}

// Hashes the first and last eight bytes. An allocation has more than eight before its tail.
inline fn tail_hash(text: [u8], start: Size, end: Size) -> Size {
  require start < end, 8 <= end <= text.size

  from = min(start, end - 8)
  unused = 8 * (start - from)
  mixed = (text.load_le64(from) >> unused) *% 5 +% (text.load_le64(end - 8) >> unused).swap_bytes()
  Int((mixed *% 0x9e37_79b9_7f4a_7c15) >> (64 - tail_bits))
}

// Whether the `size` bytes at `start` are the same as those at `earlier`.
inline fn repeats(text: [u8], earlier: Size, start: Size, size: Size) -> Bool {
  var done: Size = 0
  loop {
    (a, b) = (window_at(text, earlier + done), window_at(text, start + done))
    same = masks.bitmask_x32(k => a[k] != b[k]).trailing_zeros()
    done += same
    if done >= size { return true }
    if same < width { return false }
  }
}
