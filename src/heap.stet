// The checking heap. Its arena is one byte array, cut into slots that lie end to end:
//
//     | red zone | block | slack | red zone | red zone | block | slack | red zone | …
//
// A slot keeps its place and its size class for good, and holds one block after another. Its slack
// counts as red zone. Nothing about a slot is stored in the arena, where a stray write could
// reach it. This module keeps the books, and lists the changes to make to the bytes themselves.
import masks
import cpu/simd
import cpu/simd512
import ./arena { Changes, Span, add_span, span_of }
import ./quarantine { Quarantine, Seat, SlotId, never_due }
import ./records { Handle }
import ./script { Alloc, Free }
import ./shadow { Shadow, granule, word_allows }
import ./shapes { Extent }
import ./size_classes { Bytes, Sized, capacity, class_for }

pub type RedZone = Int
  where granule <= it <= size_classes.max_bytes and it % granule == 0,
    "must be a multiple of 16, from 16 up to 64G"

pub data Settings {
  limit: Bytes,  // The arena grows on demand, up to this size.
  red_zone: RedZone,
  quarantine_budget: Bytes,  // This counts whole slots, with their red zones.
}

pub inline fn Settings.slot_bytes(self, size: Sized) -> Size {
  capacity(size.class()) + 2 * @red_zone
}

// This describes the slot's block, or its last one. A live block is never due to leave quarantine.
type Slot { granule: u32, owner: u32, size: Bytes, due: Int }

fn Slot.start(self) -> Size { Int(@granule) * shadow.granule }

pub type Heap {
  pub readonly settings: Settings,
  shadow: Shadow = Shadow.new(),
  slots: List<Slot> = [],  // These are in order of address.
  quarantine: Quarantine = Quarantine.new(),
  // This counts the bytes of all the slots that have gone into quarantine.
  clock: Int where it >= 0 = 0,
}
  // Each block is inside the arena, with a whole red zone on both sides.
  tested claim every slot in @slots {
    slot.low(@settings) >= 0 and slot.high(@settings) <= @shadow.size() * granule
  }
  // No two blocks overlap, and nor do their red zones.
  tested claim every i in 0..@slots.size {
    every j in 0..i { @slots[j].high(@settings) <= @slots[i].low(@settings) }
  }
  // A live block is writable. Red zones and freed blocks aren't.
  tested claim every slot in @slots {
    every address in slot.low(@settings)..slot.high(@settings) {
      @shadow.allows(address) == slot.has_live_byte(address)
    }
  }
  // The quarantine has each freed slot once, under its own class, and no live one.
  tested claim every class in 0..size_classes.count {
    seats = @quarantine.seats(class)
    seats.size == @slots.count(slot => slot.is_freed_in(class)) and every id, slot in @slots {
      if slot.is_freed_in(class) {
        seats.any(seat => seat.slot == id and seat.granule == slot.granule)
      }
    }
  }

// What's at an address. A case holds the owner that was given for the block there.
pub type Place = live(Size) | red_zone(Size) | quarantined(Size) | released(Size) | outside

pub fn Heap.new(settings: Settings) -> Heap { Heap { settings } }

pub fn Heap.arena_size(self) -> Size { @shadow.size() * granule }
pub fn Heap.shadow_size(self) -> Size { @shadow.size() }

// Allocates blocks in order, puts each one's seat at its handle, and returns how many there was
// room for. A block's owner is its site.
//
// The caller may put off some frees, as long as they all fit in the quarantine together. `put_off`
// has the bytes of their slots, for each allocation's count of frees before it.
pub fn Heap.allocate(
  edit self,
  allocs: [Alloc],
  put_off: [Size],
  edit seats: [Seat],
  edit changes: Changes,
) -> Size {
  // Each new block has the size that was asked for.
  tested claim every alloc in allocs[..result] {
    @slots[seats[alloc.handle].slot] == Slot {
      granule: seats[alloc.handle].granule,
      owner: alloc.site,
      size: alloc.size.bytes(),
      due: never_due,
    }
  }

  // Each takes a slot of its own, and not that of a live or quarantined block.
  tested claim @slots.count(slot => slot.due == never_due)
    == (old @slots).count(slot => slot.due == never_due) + result
  tested claim every id, slot in old @slots {
    @slots[id] == slot
      or allocs[..result].any(
        alloc => seats[alloc.handle].slot == id and slot.due < @clock + put_off[alloc.frees_before]
      )
  }

  claim if result < allocs.size {
    @arena_size() + capacity(class_for(allocs[result].size.bytes())) + 2 * @settings.red_zone
      > @settings.limit
  }

  // Finding the seats first gives their slots time to reach the cache.
  var found = [Seat {}; 128], done: Size = 0
  while done < allocs.size {
    part = allocs[done..].first_items(found.size)
    count = find_seats(edit @quarantine, part, @clock, put_off, @slots, @shadow, edit found)
    occupy(edit @slots, edit @shadow, part[..count], found[..count], edit seats)
    list_slots(part[..count], found[..count], @settings, edit changes.reused)
    done += count
    if count < part.size {
      seats[part[count].handle] = @add_slot(part[count].size, part[count].site) else break
      done += 1
    }
  }

  done
}

// Returns how many allocations in a row can reuse a slot.
simd fn find_seats(
  edit quarantine: Quarantine,
  allocs: [Alloc],
  clock: Int,
  put_off: [Size],
  slots: [Slot],
  shadow: Shadow,
  edit found: [Seat],
) -> Size {
  require found.size >= allocs.size

  simd512.enable()
  for k, alloc in allocs {
    seat = quarantine.reuse(alloc.size.class(), clock + put_off[alloc.frees_before]) else return k
    slots.prefetch(seat.slot)
    shadow.prefetch(seat.granule)
    found[k] = seat
  }

  allocs.size
}

simd fn occupy(
  edit slots: [Slot],
  edit shadow: Shadow,
  allocs: [Alloc],
  found: [Seat],
  edit seats: [Seat],
) {
  require found.size == allocs.size

  simd512.enable()
  for k, alloc in allocs {
    seat = found[k]
    size = alloc.size.bytes()
    slots[seat.slot] = Slot { granule: seat.granule, owner: alloc.site, size, due: never_due }
    shadow.allow(start_of(seat), size)
    seats[alloc.handle] = seat
  }
}

simd fn list_slots(allocs: [Alloc], found: [Seat], settings: Settings, edit spans: List<Span>) {
  require found.size == allocs.size

  var listed = spans.take()
  for k, alloc in allocs {
    add_span(edit listed, start_of(found[k]) - settings.red_zone, settings.slot_bytes(alloc.size))
  }

  spans = listed
}

pub inline fn start_of(seat: Seat) -> Size { Int(seat.granule) * granule }

// Puts the block in a new slot at the end of the arena.
fn Heap.add_slot(edit self, sized: Sized, owner: u32) -> Seat? {
  (size, bytes) = (sized.bytes(), @settings.slot_bytes(sized))
  if bytes > @settings.limit - @arena_size() { return none }

  seat = Seat {
    slot: u32(@slots.size),
    granule: u32((@arena_size() + @settings.red_zone) / granule),
  }

  @slots.push(Slot { granule: seat.granule, owner, size, due: never_due })
  @shadow.grow_by(bytes)
  @shadow.allow(start_of(seat), size)
  seat
}

// Poisons live blocks and quarantines them in order, which may push the oldest blocks out.
pub simd fn Heap.free(edit self, frees: [Free], seats: [Seat], edit changes: Changes) {
  // Each block is no longer live, and is due to leave when the quarantine would be over its budget.
  tested claim every free in frees {
    slot = @slots[seats[free.handle].slot]
    bytes = slot.high(@settings) - slot.low(@settings)
    if bytes > @settings.quarantine_budget {
      slot.due < old @clock
    } else {
      old @clock <= slot.due - @settings.quarantine_budget <= @clock - bytes
    }
  }

  // No other block has changed.
  claim every id, slot in old @slots {
    @slots[id] == slot or frees.any(free => seats[free.handle].slot == id)
  }

  simd512.enable()
  (budget, red_zones) = (@settings.quarantine_budget, 2 * @settings.red_zone)
  var clock = @clock
  for free in frees {
    seat = seats[free.handle]
    class = free.size.class()
    @shadow.prefetch(seat.granule)

    // A block that could never fit mustn't push all the others out.
    var due = -1
    if capacity(class) + red_zones <= budget {
      due = clock + budget
      clock += capacity(class) + red_zones
    }

    if replace(edit @slots[seat.slot].due, due) != never_due { panic("only a live block is freed") }
    @quarantine.hold(class, seat, due)
  }

  @clock = clock
  var listed = changes.freed.take()
  for free in frees {
    start = start_of(seats[free.handle])
    @shadow.forbid(start, free.size.bytes())
    add_span(edit listed, start, free.size.bytes())
  }

  changes.freed = listed
}

pub inline fn Heap.prefetch(self, seat: Seat) { @slots.prefetch(seat.slot) }

// Writes `length` bytes at `offset` from where the slot's block starts, if the shadow map allows
// all of them. Otherwise it writes nothing, and returns what's at the first byte that isn't
// allowed.
pub fn Heap.write(self, id: SlotId, offset: Int, length: u64, edit changes: Changes) -> Place? {
  require id < @slots.size

  // It's allowed just if the shadow map allows every byte.
  claim (result is none)
    == every address in @slots[id].start() + offset..@slots[id].start() + offset + length {
      @shadow.allows(address)
    }

  // A write that touches any red zone or freed block is refused, and changes nothing.
  tested claim every slot in @slots {
    every address in slot.low(@settings)..slot.high(@settings) {
      if 0 <= address - @slots[id].start() - offset < length and not slot.has_live_byte(address) {
        result is not none
      }
    }
  }

  claim if result is not none { changes == old changes }

  // A write that stays inside its live block is allowed.
  tested claim if @slots[id].due == never_due
      and 0 <= offset
      and offset + length <= @slots[id].size {
    result is none
  }

  if length == 0 { return none }
  start = @address(id, offset) else return :outside
  allowed = @shadow.writable_run(start, length)
  if u64(allowed) < length { return @place_at(start + allowed) }

  add_span(edit changes.written, start, allowed)
  none
}

// The same as `write`, but quicker, for writes that the caller knows to be inside their live
// blocks.
pub simd fn Heap.write_inside(
  self,
  handles: [Handle],
  extents: [Extent],
  seats: [Seat],
  edit changes: Changes,
) {
  require extents.size == handles.size

  var spans = [Span(0); 64]
  for from in 0..handles.size by 64 {
    // These were written by another core.
    for ahead in 128..192 by 16 { handles.prefetch(from + ahead) }
    for ahead in 128..192 by 8 { extents.prefetch(from + ahead) }

    var unsure = u64.max_value() >> max(from + 64 - handles.size, 0)
    if from + 64 <= handles.size {
      unsure = list_short_writes(
        @shadow,
        handles[from..from + 64],
        extents[from..from + 64],
        seats,
        edit spans,
      )
      changes.written.extend(spans)
    }

    while unsure != 0 {
      k = from + masks.first_set_bit(unsure)
      unsure = masks.clear_first_set_bit(unsure)
      (start, length) =
        (start_of(seats[handles[k]]) + Int(extents[k].offset()), extents[k].length())
      if @shadow.writable_run(start, length) < length {
        panic("the shadow map refused a write inside a live block")
      }

      add_span(edit changes.written, start, Int(length))
    }
  }
}

// Returns a bit for each write that one word of the shadow map doesn't allow, and leaves its span
// empty.
simd fn list_short_writes(
  shadow: Shadow,
  handles: [Handle],
  extents: [Extent],
  seats: [Seat],
  edit spans: [Span; 64],
) -> u64 {
  require handles.size == 64, extents.size == 64

  simd.enable_gathers()
  simd512.enable()
  var unsure: u64 = 0
  for at in 0..64 by 8 {
    var handle = [u32(0); 8], first = [u32(0); 8], starts = [u64(0); 8], words = [u64(0); 8]
    for k in 0..8 { handle[k] = handles[at + k] }
    for k in 0..8 { first[k] = seats[Int(handle[k])].granule }
    for k in 0..8 {
      starts[k] = u64(first[k]) * granule + extents[at + k].offset()
    }

    for k in 0..8 { words[k] = shadow.word_at(starts[k]) }

    var lengths = [u64(0); 8], listed = [Span(0); 8], bits: u32 = 0
    for k in 0..8 {
      length = extents[at + k].length()
      lengths[k] = if word_allows(words[k], starts[k] % granule + length) { length } else { 0 }
    }

    for k in 0..8 { listed[k] = span_of(starts[k], lengths[k]) }
    spans[at..at + 8].copy_from(listed)
    for k in 0..8 {
      bits |= if lengths[k] == 0 { u32(1) << k } else { 0 }
    }

    unsure |= u64(bits) <<% at
  }

  unsure
}

// Says what's at `offset` from where the slot's block starts.
pub fn Heap.place(self, id: SlotId, offset: Int) -> Place {
  @place_at(@address(id, offset) else return :outside)
}

// Returns none if the address is outside the arena.
fn Heap.address(self, id: SlotId, offset: Int) -> Size? {
  start = @slots[id].start()
  if -start <= offset < @arena_size() - start { start + offset } else { none }
}

// This is a search, but it's only needed for a faulty write.
fn Heap.place_at(self, address: Size) -> Place {
  after = @slots.partition_point(slot => slot.start() - @settings.red_zone <= address)
  slot = @slots[after - 1]
  if not slot.start() <= address < slot.start() + slot.size { return :red_zone(slot.owner) }

  if slot.due == never_due { return :live(slot.owner) }
  if slot.due >= @clock { :quarantined(slot.owner) } else { :released(slot.owner) }
}

// The claims above are written in terms of these definitions.

// A slot's bytes, with its red zones, run from `low` up to `high`.
spec fn Slot.low(self, settings: Settings) -> Int { @start() - settings.red_zone }

spec fn Slot.high(self, settings: Settings) -> Int {
  @start() + capacity(class_for(@size)) + settings.red_zone
}

spec fn Slot.is_freed_in(self, class: Int) -> Bool {
  @due != never_due and class_for(@size) == class
}

spec fn Slot.has_live_byte(self, address: Int) -> Bool {
  @due == never_due and @start() <= address < @start() + @size
}
