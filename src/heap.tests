import ./arena { Arena }
import ./samples
import ./stages

// A heap whose changes are made to its arena at once.
type Whole { books: Heap, bytes: Arena = Arena.new(), changes: Changes = Changes.new() }

type Full {}

fn Whole.new(settings: Settings) -> Whole { Whole { books: Heap.new(settings) } }

fn Whole.allocate(edit self, size: Bytes, site: u32) -> SlotId {
  var seats = [Seat {}]
  alloc = Alloc { size: Sized.new(size), site }
  if @books.allocate([alloc], [0], edit seats, edit @changes) == 0 { fail Full {} }
  @catch_up()
  seats[0].slot
}

fn Whole.write(edit self, id: SlotId, offset: Int, length: u64) -> Place? {
  refused_at = @books.write(id, offset, length, edit @changes)
  @catch_up()
  refused_at
}

fn Whole.free(edit self, id: SlotId) {
  slot = @books.slots[id]
  @books.free(
    [Free { size: Sized.new(slot.size) }],
    [Seat { slot: id, granule: slot.granule }],
    edit @changes,
    proof_only(false),
  )
  @catch_up()
}

fn Whole.catch_up(edit self) {
  @changes.arena_size = @books.arena_size()
  @changes.mark()
  @bytes.apply(@changes)
  @changes.clear()
}

fn Whole.written_bytes(self) -> Int {
  List.filled_by(@books.arena_size(), at => Int(not @bytes.is_poisoned(at, 1))).sum()
}

fn small_heap(quarantine_budget: Bytes = 0) -> Whole {
  Whole.new(Settings { limit: 4096, red_zone: 16, quarantine_budget })
}

test "a write is refused from the first byte past either end of its block" {
  size = each(0, 1, 15, 16, 17, 129)
  var heap = small_heap()
  block = heap.allocate(size, 7)
  expect heap.write(block, 0, u64(size)) is none
  expect heap.write(block, 0, u64(size + 1)) == :red_zone(7)
  expect heap.write(block, each(-16, -1, size, size + 15), 1) == :red_zone(7)
}

test "a write of any length at any offset gets an answer" {
  var heap = small_heap()
  block = heap.allocate(16, 7)
  expect heap.write(block, 0, u64.max_value()) == :red_zone(7)
  expect heap.write(block, each(Int.min_value(), -17, 32, Int.max_value()), 1) == :outside
  expect heap.write(block, Int.max_value(), 0) is none
}

test "a write that leaps the red zones into a live block is allowed" {
  var heap = small_heap()
  first = heap.allocate(16, 1)
  _ = heap.allocate(16, 2)
  expect heap.write(first, 47, 1) == :red_zone(2)
  expect heap.write(first, 48, 16) is none and heap.books.place(first, 48) == :live(2)
}

test "a freed block is poisoned, and its slot goes to the next block of its class" {
  var heap = small_heap()
  block = heap.allocate(20, 1)
  expect heap.write(block, 0, 20) is none and heap.written_bytes() == 20
  heap.free(block)
  expect heap.write(block, 0, 1) == :released(1) and heap.written_bytes() == 0
  expect heap.allocate(33, 2) != block and heap.allocate(17, 3) == block
  expect heap.write(block, 17, 1) == :red_zone(3)
}

test "each slot that's reused is listed, with its red zones, to be checked for poison" (
  sizes: List<u8>,
) {
  var heap = Whole.new(Settings { limit: 1 << 30, red_zone: 32, quarantine_budget: 0 })
  for block in sizes.map(size => heap.allocate(size, 1)) { heap.free(block) }

  allocs = List.filled_by(sizes.size, k => Alloc { size: Sized.new(sizes[k]), handle: u32(k) })
  var seats = sizes.map(_ => Seat {})
  for k, alloc in allocs {
    expect heap.books.allocate([alloc], [0], edit seats, edit heap.changes) == 1
    slot_bytes = plain_capacity(sizes[k]) + 64
    expect heap.changes.reused[k..] == [span_of(u64(start_of(seats[k]) - 32), u64(slot_bytes))]
  }
}

test "the arena can be filled to its limit, and no further" {
  var heap = Whole.new(Settings { limit: 96, red_zone: 16, quarantine_budget: 0 })
  _ = heap.allocate(16, 1)
  expect heap.allocate(17, 2) fails Full {}
  _ = heap.allocate(16, 2)
  expect heap.allocate(0, 3) fails Full {}
  expect heap.books.arena_size() == 96 and heap.books.shadow_size() == 6
}

test "a block is held until later frees push the quarantine over its budget" {
  var heap = small_heap(quarantine_budget: 96)  // This is two slots of 48 bytes.
  blocks = List.filled_by(3, site => heap.allocate(16, u32(site)))
  heap.free(blocks[0])
  heap.free(blocks[1])
  expect heap.write(blocks[0], 0, 1) == :quarantined(0)
  expect not blocks.has(heap.allocate(16, 3))

  heap.free(blocks[2])
  expect heap.write(blocks[0], 0, 1) == :released(0)
  expect heap.write(blocks[1], 0, 1) == :quarantined(1)
  expect heap.allocate(16, 4) == blocks[0]
}

test "a block that's larger than the budget doesn't empty the quarantine" {
  var heap = small_heap(quarantine_budget: 96)
  small = heap.allocate(16, 1)
  large = heap.allocate(65, 2)
  heap.free(small)
  heap.free(large)
  expect heap.books.place(small, 0) == :quarantined(1)
    and heap.books.place(large, 0) == :released(2)
}

// The model is two lists of blocks. All it takes from the heap is where each block was put.
data Block { id: SlotId, start: Int, size: Int, site: Size, slot_bytes: Int }

type SmallSize = Int where 0 <= it <= 170
type Step = allocate(SmallSize) | free(u8) | write(u8, i8, u8)
type Budget = Int where 0 <= it <= 600

fn plain_capacity(size: Int) -> Int {
  size.round_up(if size <= 128 { 16 } else { 32 })
}

fn Block.holds(self, address: Int) -> Bool { @start <= address < @start + @size }

test "it agrees with a plain list of blocks" (steps: List<Step>, budget: Budget, is_wide: Bool) {
  red_zone = if is_wide { 32 } else { 16 }
  var heap = Whole.new(Settings { limit: 1 << 30, red_zone, quarantine_budget: budget })
  var live = List<Block>(), held = List<Block>()
  for site, step in steps {
    match step {
      :allocate(size) => {
        id = heap.allocate(size, u32(site))
        start = heap.books.slots[id].start()
        expect red_zone <= start and start + size + red_zone <= heap.books.arena_size()
        for other in live + held {
          expect start + size + 2 * red_zone <= other.start
            or other.start + other.size + 2 * red_zone <= start
        }

        live.push(Block { id, start, size, site, slot_bytes: plain_capacity(size) + 2 * red_zone })
      }
      :free(pick) => if not live.is_empty() {
        block = live.remove(Int(pick) % live.size)
        heap.free(block.id)
        if block.slot_bytes <= budget { held.push(block) }
        while held.sum(other => other.slot_bytes) > budget { held.remove(0) }
      }
      :write(pick, offset, length) => if live.size + held.size > 0 {
        block = (live + held)[Int(pick) % (live.size + held.size)]
        addresses = List.filled_by(length, i => block.start + offset + i)
        is_allowed = addresses.all(address => live.any(other => other.holds(address)))
        expect (heap.write(block.id, offset, u64(length)) is none) == is_allowed
      }
    }

    expect heap.books.slots.count(slot => heap.books.clock <= slot.due < never_due) == held.size
    for block in held {
      expect heap.books.clock <= heap.books.slots[block.id].due < never_due
      expect heap.bytes.is_poisoned(block.start, block.size)
      if block.size > 0 {
        expect heap.write(block.id, 0, 1) == :quarantined(block.site)
      }
    }
  }
}

// A site's number depends on how the trace is cut, so each slot comes with its site's name instead.
fn slots_after(pieces: [Text], settings: Settings) -> (List<(Slot, Text)>, Int) {
  replayed = stages.run(pieces, settings)
  slots = replayed.heap.slots.map(slot => (Slot { ..slot, site: 0 }, replayed.sites[slot.site]))
  (slots, replayed.heap.clock)
}

test "runs leave every slot as one line at a time does" (seed: Int, ids: samples.Ids, lines: u8) {
  (text, settings) = (samples.any_trace(seed, ids, 2 * Int(lines)), samples.any_settings(seed))
  expect slots_after(["{text}\n"], settings)
    == slots_after(text.split('\n').map(line => "{line}\n"), settings)
}
