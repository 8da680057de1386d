// The checking heap. Its arena is one byte array, cut into slots that lie end to end:
//
//     | red zone | block | slack | red zone | red zone | block | slack | red zone | …
//
// A slot keeps its place and its size class for good, and holds one block after another. Its slack
// counts as red zone. Nothing about a slot is stored in the arena, where a stray write could
// reach it. This module keeps the books, and lists the changes to make to the bytes themselves.
import hint
import ./arena { Changes, add_span }
import ./quarantine { Quarantine, Seat, SlotId, never_due }
import ./shadow { Shadow, granule }
import ./size_classes { Bytes, Class, capacity, class_for }

pub type RedZone = Int
  where granule <= it <= size_classes.max_bytes and it % granule == 0,
    "must be a multiple of 16, from 16 up to 64G"

pub data Settings {
  limit: Bytes,  // The arena grows on demand, up to this size.
  red_zone: RedZone,
  quarantine_budget: Bytes,  // This counts whole slots, with their red zones.
}

pub inline fn Settings.slot_bytes(self, size: Bytes) -> Size {
  capacity(class_for(size)) + 2 * @red_zone
}

// This describes the slot's block, or its last one. A live block is never due to leave quarantine.
type Slot { granule: u32, owner: u32, size: Bytes, due: Int }

fn Slot.start(self) -> Size { Int(@granule) * shadow.granule }

pub type Heap {
  pub readonly settings: Settings,
  shadow: Shadow = Shadow.new(),
  slots: List<Slot> = [],  // These are in order of address.
  quarantine: Quarantine = Quarantine.new(),
  clock: Int = 0,  // This counts the bytes of all the slots that have gone into quarantine.
}
  // Each block is inside the arena, with a whole red zone on both sides.
  tested claim every slot in @slots {
    slot.low(@settings) >= 0 and slot.high(@settings) <= @shadow.size() * granule
  }
  // No two blocks overlap, and nor do their red zones.
  tested claim every i in 0..@slots.size {
    every j in 0..i { @slots[j].high(@settings) <= @slots[i].low(@settings) }
  }
  // A live block is writable. Red zones and freed blocks aren't.
  tested claim every slot in @slots {
    every address in slot.low(@settings)..slot.high(@settings) {
      @shadow.allows(address) == slot.has_live_byte(address)
    }
  }
  // The quarantine has each freed slot once, under its own class, and no live one.
  tested claim every class in 0..size_classes.count {
    @quarantine.seats(class).map(seat => seat.granule).sorted()
      == @slots
        .filter(slot => slot.due != never_due and class_for(slot.size) == class)
        .map(slot => slot.granule)
  }

// There's no room for another slot within the limit.
pub data Full {}

// What's at an address. A case holds the owner that was given for the block there.
pub type Place = live(Size) | red_zone(Size) | quarantined(Size) | released(Size) | outside

pub fn Heap.new(settings: Settings) -> Heap { Heap { settings } }

pub fn Heap.arena_size(self) -> Size { @shadow.size() * granule }
pub fn Heap.shadow_size(self) -> Size { @shadow.size() }

pub fn Heap.seat(self, slot: SlotId) -> Seat { Seat { slot, granule: @slots[slot].granule } }

// `owner` is any number that the caller wants to get back in a Place. The caller may put off some
// frees, as long as they all fit in the quarantine together. `put_off` is their slots' bytes.
pub inline fn Heap.allocate(
  edit self,
  size: Bytes,
  owner: u32,
  edit changes: Changes,
  put_off: Size = 0,
) -> Seat {
  require put_off <= @settings.quarantine_budget

  // The new block has the size that was asked for, and takes no live or quarantined block's slot.
  tested claim if succeeds {
    result.slot < @slots.size
      and @slots[result.slot] == Slot { granule: result.granule, owner, size, due: never_due }
  }

  tested claim @slots.size >= old @slots.size
  tested claim every id, slot in old @slots { slot.due < @clock + put_off or @slots[id] == slot }
  tested claim if succeeds and result.slot < old @slots.size {
    (old @slots)[result.slot].due < @clock + put_off
  }

  tested claim if fails {
    old @arena_size() + capacity(class_for(size)) + 2 * @settings.red_zone > @settings.limit
  }

  seat = @quarantine.reuse(class_for(size), @clock + put_off) else return @add_slot(size, owner)
  @slots[seat.slot] = Slot { granule: seat.granule, owner, size, due: never_due }
  @shadow.allow(start_of(seat), size)
  add_span(edit changes.reused, start_of(seat) - @settings.red_zone, @settings.slot_bytes(size))
  seat
}

pub inline fn start_of(seat: Seat) -> Size { Int(seat.granule) * granule }

// Puts the block in a new slot at the end of the arena.
fn Heap.add_slot(edit self, size: Bytes, owner: u32) -> Seat {
  hint.no_inline()
  bytes = @settings.slot_bytes(size)
  if bytes > @settings.limit - @arena_size() { fail Full {} }

  seat = Seat {
    slot: u32(@slots.size),
    granule: u32((@arena_size() + @settings.red_zone) / granule),
  }

  @slots.push(Slot { granule: seat.granule, owner, size, due: never_due })
  @quarantine.expect_slot(class_for(size))
  @shadow.grow_by(bytes)
  @shadow.allow(start_of(seat), size)
  seat
}

// Poisons the block and quarantines it, which may push the oldest blocks out.
pub inline fn Heap.free(edit self, id: SlotId, edit changes: Changes) {
  require id < @slots.size and @slots[id].due == never_due

  // The block is no longer live, and no other block has changed.
  tested claim @slots.size == old @slots.size and @slots[id].due != never_due
  tested claim every other, slot in old @slots { other == id or @slots[other] == slot }

  // It's in quarantine unless it's larger than the whole budget.
  tested claim (@slots[id].due >= @clock)
    == (@slots[id].high(@settings) - @slots[id].low(@settings) <= @settings.quarantine_budget)

  (seat, size) = (@seat(id), @slots[id].size)
  @shadow.forbid(start_of(seat), size)
  add_span(edit changes.freed, start_of(seat), size)

  // A block that could never fit mustn't push all the others out.
  var due = -1
  if @settings.slot_bytes(size) <= @settings.quarantine_budget {
    due = @clock + @settings.quarantine_budget
    @clock += @settings.slot_bytes(size)
  }

  @slots[id].due = due
  @quarantine.hold(class_for(size), seat, due)
}

// Writes `length` bytes at `offset` from where the slot's block starts, if the shadow map allows
// all of them. Otherwise it writes nothing, and returns what's at the first byte that isn't
// allowed.
pub fn Heap.write(self, id: SlotId, offset: Int, length: u64, edit changes: Changes) -> Place? {
  require id < @slots.size

  // A write that touches any red zone or freed block is refused, and changes nothing.
  claim every slot in @slots {
    every address in slot.low(@settings)..slot.high(@settings) {
      if 0 <= address - @slots[id].start() - offset < length and not slot.has_live_byte(address) {
        result is not none
      }
    }
  }

  claim if result is not none { changes == old changes }

  // A write that stays inside its live block is allowed.
  claim if @slots[id].due == never_due and 0 <= offset and offset + length <= @slots[id].size {
    result is none
  }

  if length == 0 { return none }
  start = @address(id, offset) else return :outside
  allowed = @shadow.writable_run(start, length)
  if u64(allowed) < length { return @place_at(start + allowed) }

  add_span(edit changes.written, start, allowed)
  none
}

// The same as `write`, but quicker, for a write that the caller knows to be inside its live block.
pub inline fn Heap.write_inside(self, seat: Seat, offset: u32, length: u32, edit changes: Changes) {
  start = start_of(seat) + offset
  if not @shadow.allows_all(start, length) {
    panic("the shadow map refused a write inside a live block")
  }

  add_span(edit changes.written, start, length)
}

// Says what's at `offset` from where the slot's block starts.
pub fn Heap.place(self, id: SlotId, offset: Int) -> Place {
  @place_at(@address(id, offset) else return :outside)
}

// Returns none if the address is outside the arena.
fn Heap.address(self, id: SlotId, offset: Int) -> Size? {
  start = @slots[id].start()
  if -start <= offset < @arena_size() - start { start + offset } else { none }
}

// This is a search, but it's only needed for a faulty write.
fn Heap.place_at(self, address: Size) -> Place {
  after = @slots.partition_point(slot => slot.start() - @settings.red_zone <= address)
  slot = @slots[after - 1]
  if not slot.start() <= address < slot.start() + slot.size { return :red_zone(slot.owner) }

  if slot.due == never_due { return :live(slot.owner) }
  if slot.due >= @clock { :quarantined(slot.owner) } else { :released(slot.owner) }
}

// The claims above are written in terms of these definitions.

// A slot's bytes, with its red zones, run from `low` up to `high`.
spec fn Slot.low(self, settings: Settings) -> Int { @start() - settings.red_zone }

spec fn Slot.high(self, settings: Settings) -> Int {
  @start() + capacity(class_for(@size)) + settings.red_zone
}

spec fn Slot.has_live_byte(self, address: Int) -> Bool {
  @due == never_due and @start() <= address < @start() + @size
}
