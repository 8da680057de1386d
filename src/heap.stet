// The checking heap. Its arena is one byte array, cut into slots that lie end to end:
//
//     | red zone | block | slack | red zone | red zone | block | slack | red zone | …
//
// A slot keeps its place and its size class for good, and holds one block after another. Its slack
// counts as red zone. Nothing about a slot is stored in the arena, where a faulty write could
// reach it. This module keeps the books, and lists the changes to make to the bytes themselves.
part proofs/heap

import masks
import cpu/simd
import cpu/simd512
import ./arena { Changes, Span, add_span, covers, span_of }
import ./bits { first_bits, with_byte }
import ./quarantine { Entry, Quarantine, Seat, SlotId, never_due }
import ./records { Handle }
import ./script { Alloc, Free }
import ./shadow { Shadow, granule, word_allows, word_is_enough }
import ./shapes { Extent }
import ./size_classes { Bytes, Sized, capacity, class_for }

pub type RedZone = Int
  where granule <= it <= size_classes.max_bytes and it % granule == 0,
    "must be a multiple of 16, from 16 up to 64G"

pub data Settings {
  limit: Bytes,  // The arena grows on demand, up to this size.
  red_zone: RedZone,
  quarantine_budget: Bytes,  // This counts whole slots, with their red zones.
}

pub inline fn Settings.slot_bytes(self, size: Sized) -> Size {
  capacity(size.class()) + 2 * @red_zone
}

// This describes the slot's block, or its last one. A live block is never due to leave quarantine.
type Slot { granule: u32, site: u32, size: Bytes, due: Int }

fn Slot.start(self) -> Size { Int(@granule) * shadow.granule }

// This limit keeps a freed block from ever being `never_due`.
pub type Time = Int where 0 <= it < 1 << 62

pub type Heap {
  pub readonly settings: Settings,
  shadow: Shadow = Shadow.new(),
  slots: List<Slot> = [],  // These are in order of address.
  pub readonly quarantine: Quarantine = Quarantine.new(),
  // This counts the bytes of all the slots that have gone into quarantine.
  pub readonly clock: Time = 0,
}
  // Blocks never overlap, each has both red zones, and only live blocks are writable.
  claim are_inside(@slots, @shadow.size(), @settings) and are_apart(@slots, @settings)
  claim allows_just_live_bytes(@shadow, @slots, @settings)
  claim has_just_freed_slots(@quarantine.entries, @slots)
  // The slots that are really in quarantine add up to no more than its budget.
  claim bytes_held(@slots, @settings, @clock) <= @settings.quarantine_budget
  claim dues_are_right(@slots, @settings, @clock, @quarantine.asked_at)

// What's at an address. A case holds the SiteId of the block there.
pub type Place = live(Size) | red_zone(Size) | quarantined(Size) | released(Size) | outside

pub fn Heap.new(settings: Settings) -> Heap { Heap { settings } }

// Whether the seat has a live block of this size and site.
pub spec fn Heap.has_live(self, seat: Seat, size: Sized, site: u32) -> Bool {
  @slots.get(seat.slot) == Slot { granule: seat.granule, site, size: size.bytes(), due: never_due }
}

// Whether each of these frees has a live block of its size, and no two have the same one.
pub spec fn Heap.can_free(self, frees: [Free], seats: [Seat]) -> Bool {
  every j, free in frees {
    seats.get(free.handle) is some(seat)
      and @slots.get(seat.slot) is some(slot)
      and slot.has_live_block(seat, free.size)
      and every i in 0..j { seats.get(frees[i].handle)?.slot != seat.slot }
  }
}

// The harm that must never happen is a write that goes unreported and still touches a red zone or
// another block. A write only goes unreported if it's inside its own live block.
pub proof fn inside_is_harmless(heap: Heap, seat: Seat, size: Sized, site: u32, address: Int) {
  require heap.has_live(seat, size, site) and is_in_block(address, seat, size)
  claim heap.allows(address) and address < heap.arena_size()
  claim every id, slot in heap.slots {
    (slot.start() - heap.settings.red_zone
        <= address
        < slot.start() + slot.size + heap.settings.red_zone)
      == (id == seat.slot)
  }
}

// The heap and the ledger's records disagree. That's proved not to happen while the replay is *in
// step*, which it is as long as it gets each of the ledger's scripts in turn.
pub fn out_of_step(is_in_step: ProofOnly<Bool>, why: Str) -> never {
  proved require not is_in_step

  panic("{why}")
}

// When a slot is due to leave the quarantine. One that hasn't been made yet is free already.
pub spec fn Heap.due(self, id: SlotId) -> Int { @slots.get(id)?.due else -1 }

pub spec fn Heap.allows(self, address: Int) -> Bool { @shadow.allows(address) }

pub fn Heap.arena_size(self) -> Size { @shadow.size() * granule }
pub fn Heap.shadow_size(self) -> Size { @shadow.size() }

// Allocates blocks in order, puts each one's seat at its handle, and returns how many there was
// room for.
//
// The caller may put off some frees, as long as they all fit in the quarantine together. `put_off`
// has the bytes of their slots, for each allocation's count of frees before it. `Replay.play_run`
// proves that it does.
pub fn Heap.allocate(
  edit self,
  allocs: [Alloc],
  put_off: [Size],
  edit seats: [Seat],
  edit changes: Changes,
) -> Size {
  proved require are_orderly(allocs, put_off, @clock, @quarantine.asked_at)
  claim result <= allocs.size and @clock == old @clock and @settings == old @settings
  claim @slots.size >= old @slots.size
  claim every address: Int { not (old self).allows(address) or @allows(address) }
  claim changes.written == old changes.written
    and changes.freed == old changes.freed
    and changes.marks == old changes.marks

  // Each new block has the size that was asked for, in a slot that's new or that has left the
  // quarantine by then.
  claim are_placed(allocs[..result], seats, @slots, old @slots, put_off, @clock)

  // Each takes a slot of its own, and not that of a live or quarantined block.
  claim @slots.count(slot => slot.due == never_due)
    == (old @slots).count(slot => slot.due == never_due) + result
  claim every id, slot in old @slots {
    @slots[id] == slot or any alloc in allocs[..result] {
      seats[alloc.handle].slot == id and slot.due < time_of(alloc, put_off, @clock)
    }
  }

  claim keeps_other_seats(seats, old seats, allocs[..result])
  claim @quarantine.asked_at == old @quarantine.asked_at
    or (allocs.size > 0
      and @quarantine.asked_at <= time_of(allocs[min(result, allocs.size - 1)], put_off, @clock))

  claim if result < allocs.size {
    @arena_size() + capacity(class_for(allocs[result].size.bytes())) + 2 * @settings.red_zone
      > @settings.limit
  }

  var found = [Seat {}; 128], done: Size = 0
  while done < allocs.size {
    invariant are_placed(allocs[..done], seats, @slots, old @slots, put_off, @clock)

    invariant keeps_other_slots(@slots, old @slots, allocs[..done], seats)

    part = allocs[done..].first_items(found.size)
    count = @reuse_slots(part, put_off, edit found, edit seats)
    list_slots(part[..count], found[..count], @settings, edit changes.reused)
    done += count
    if count < part.size {
      seats[part[count].handle] = @add_slot(part[count].size, part[count].site) else break
      done += 1
    }
  }

  done
}

// Returns how many allocations in a row could reuse a slot.
inline fn Heap.reuse_slots(
  edit self,
  allocs: [Alloc],
  put_off: [Size],
  edit found: [Seat],
  edit seats: [Seat],
) -> Size {
  require found.size >= allocs.size
  proved require are_orderly(allocs, put_off, @clock, @quarantine.asked_at)
  claim result <= allocs.size and @clock == old @clock and @settings == old @settings
  claim @slots.size == old @slots.size
  claim every address: Int { not (old self).allows(address) or @allows(address) }
  claim @slots.count(slot => slot.due == never_due)
    == (old @slots).count(slot => slot.due == never_due) + result
  claim keeps_other_seats(seats, old seats, allocs[..result])
  claim are_placed(allocs[..result], seats, @slots, old @slots, put_off, @clock)

  claim keeps_other_slots(@slots, old @slots, allocs[..result], seats)

  claim if allocs.size > 0 {
    @quarantine.asked_at == time_of(allocs[min(result, allocs.size - 1)], put_off, @clock)
  }

  // Finding the seats first gives their slots time to reach the cache.
  count = find_seats(edit @quarantine, allocs, @clock, put_off, @slots, @shadow, edit found)
  occupy(
    edit @slots,
    edit @shadow,
    allocs[..count],
    found[..count],
    edit seats,
    proof_only(@settings),
  )
  proof dues_stay_right(
    @slots,
    old @slots,
    @settings,
    @clock,
    old @quarantine.asked_at,
    @quarantine.asked_at,
  )
  count
}

// Returns how many allocations in a row can reuse a slot.
simd fn find_seats(
  edit quarantine: Quarantine,
  allocs: [Alloc],
  clock: Int,
  put_off: [Size],
  slots: [Slot],
  shadow: Shadow,
  edit found: [Seat],
) -> Size {
  require found.size >= allocs.size
  proved require has_just_freed_slots(quarantine.entries, slots)
  proved require are_orderly(allocs, put_off, clock, quarantine.asked_at)
  claim result <= allocs.size and are_free_for(allocs[..result], found[..result], slots)
  claim are_taken(found[..result], quarantine.entries, old quarantine.entries)
  claim quarantine.asked_at >= old quarantine.asked_at
  claim every k in 0..result { slots[found[k].slot].due < quarantine.asked_at }
  claim every k in 0..result {
    slots[found[k].slot].due < time_of(allocs[k], put_off, clock)
  }

  claim if allocs.size > 0 {
    quarantine.asked_at == time_of(allocs[min(result, allocs.size - 1)], put_off, clock)
  }

  simd512.enable()
  for k, alloc in allocs {
    invariant are_taken(found[..k], quarantine.entries, old quarantine.entries)

    invariant quarantine.asked_at
      == if k == 0 { old quarantine.asked_at } else { time_of(allocs[k - 1], put_off, clock) }

    seat = quarantine.reuse(alloc.size.class(), clock + put_off[alloc.frees_before]) else return k
    slots.prefetch(seat.slot)
    shadow.prefetch(seat.granule)
    found[k] = seat
  }

  allocs.size
}

simd fn occupy(
  edit slots: [Slot],
  edit shadow: Shadow,
  allocs: [Alloc],
  found: [Seat],
  edit seats: [Seat],
  settings: ProofOnly<Settings>,
) {
  require found.size == allocs.size
  proved require are_apart(slots, settings) and allows_just_live_bytes(shadow, slots, settings)
  proved require are_free_for(allocs, found, slots)
  claim shadow.size() == (old shadow).size() and are_in_same_places(slots, old slots)
  claim allows_just_live_bytes(shadow, slots, settings)
  claim every address: Int { not (old shadow).allows(address) or shadow.allows(address) }
  claim are_occupied(allocs, found, slots, old slots)
  claim slots.count(slot => slot.due == never_due)
    == (old slots).count(slot => slot.due == never_due) + allocs.size
  claim keeps_other_seats(seats, old seats, allocs)
  claim if have_own_handles(allocs) {
    every k, alloc in allocs { seats.get(alloc.handle) == found[k] }
  }

  simd512.enable()
  for k, alloc in allocs {
    invariant shadow.size() == (old shadow).size() and are_in_same_places(slots, old slots)
    invariant allows_just_live_bytes(shadow, slots, settings)
    invariant are_occupied(allocs[..k], found[..k], slots, old slots)

    seat = found[k]
    size = alloc.size.bytes()
    prove slots[seat.slot] == (old slots)[seat.slot]
    slots[seat.slot] = Slot { granule: seat.granule, site: alloc.site, size, due: never_due }
    shadow.allow(start_of(seat), size)
    seats[alloc.handle] = seat
  }
}

simd fn list_slots(allocs: [Alloc], found: [Seat], settings: Settings, edit spans: List<Span>) {
  require found.size == allocs.size

  var listed = spans.take()
  for k, alloc in allocs {
    add_span(edit listed, start_of(found[k]) - settings.red_zone, settings.slot_bytes(alloc.size))
  }

  spans = listed
}

pub inline fn start_of(seat: Seat) -> Size { Int(seat.granule) * granule }

// Puts the block in a new slot at the end of the arena.
fn Heap.add_slot(edit self, sized: Sized, site: u32) -> Seat? {
  claim @clock == old @clock and @settings == old @settings
  claim @quarantine.asked_at == old @quarantine.asked_at
  claim every address: Int { not (old self).allows(address) or @allows(address) }
  claim if result is some(seat) {
    seat.slot == old @slots.size
      and @slots
        == old @slots + [Slot { granule: seat.granule, site, size: sized.bytes(), due: never_due }]
  } else {
    @slots == old @slots and @arena_size() + @settings.slot_bytes(sized) > @settings.limit
  }

  (size, bytes) = (sized.bytes(), @settings.slot_bytes(sized))
  if bytes > @settings.limit - @arena_size() { return none }

  seat = Seat {
    slot: u32(@slots.size),
    granule: u32((@arena_size() + @settings.red_zone) / granule),
  }

  @slots.push(Slot { granule: seat.granule, site, size, due: never_due })
  @shadow.grow_by(bytes)
  @shadow.allow(start_of(seat), size)
  seat
}

// Poisons live blocks and quarantines them in order, which may push the oldest blocks out.
pub simd fn Heap.free(
  edit self,
  frees: [Free],
  seats: [Seat],
  edit changes: Changes,
  is_in_step: ProofOnly<Bool>,
) {
  proved require not is_in_step or @can_free(frees, seats)
  claim @settings == old @settings and @quarantine.asked_at == old @quarantine.asked_at
  claim @clock == old @clock + @settings.held_bytes(frees)
  claim are_freed(frees, seats, @slots, old @slots)

  // Every byte of these blocks is listed to be poisoned, and no other. None is writable any more.
  claim (old changes.freed).is_prefix_of(changes.freed)
  claim changes.written == old changes.written and changes.marks == old changes.marks
  claim every address: Int {
    is_freed = covers(changes.freed, old changes.freed.size, address)
    is_freed == (any free in frees { is_in_block(address, seats[free.handle], free.size) })
      and @allows(address) == ((old self).allows(address) and not is_freed)
  }

  // Each block is no longer live, and is due to leave when the quarantine would be over its budget.
  claim every k, free in frees {
    @slots[seats[free.handle].slot].due
      == @settings.due(free, old @clock + @settings.held_bytes(frees[..k]))
  }

  // The oldest leave first: a block that's held is due after every block that was freed before it.
  claim every k, free in frees {
    due = @slots[seats[free.handle].slot].due
    if @settings.slot_bytes(free.size) <= @settings.quarantine_budget {
      (every slot in old @slots { slot.due == never_due or slot.due < due })
        and every earlier in frees[..k] { @slots[seats[earlier.handle].slot].due < due }
    }
  }

  // A block is in quarantine once it's freed, unless it's larger than the whole budget.
  claim if frees.last() is some(free) {
    (@slots[seats[free.handle].slot].due >= @clock)
      == (@settings.slot_bytes(free.size) <= @settings.quarantine_budget)
  }

  simd512.enable()
  (budget, red_zones) = (@settings.quarantine_budget, 2 * @settings.red_zone)
  var clock: Int = @clock
  for k, free in frees {
    invariant clock == @clock + @settings.held_bytes(frees[..k]) and clock >= 0
    invariant dues_are_right(@slots, @settings, clock, @quarantine.asked_at)
    invariant are_freed(frees[..k], seats, @slots, old @slots)

    seat = seats[free.handle]
    class = free.size.class()
    @shadow.prefetch(seat.granule)

    // A block that could never fit mustn't push all the others out.
    spec now = clock
    var due = -1
    if capacity(class) + red_zones <= budget {
      due = Time(clock) + budget
      clock += capacity(class) + red_zones
    }

    if not @slots[seat.slot].has_live_block(seat, free.size) {
      out_of_step(is_in_step, "only a live block is freed")
    }

    proof due_is_right(@slots, @settings, now, @quarantine.asked_at, seat.slot, due, clock)
    @slots[seat.slot].due = due
    @quarantine.hold(class, seat, due)
  }

  @clock = clock
  forbid(edit @shadow, frees, seats, edit changes.freed)
}

inline fn Slot.has_live_block(self, seat: Seat, size: Sized) -> Bool {
  @due == never_due and @granule == seat.granule and @size == size.bytes()
}

inline fn forbid(edit shadow: Shadow, frees: [Free], seats: [Seat], edit spans: List<Span>) {
  proved require every free in frees { free.handle < seats.size }
  claim shadow.size() == (old shadow).size()
  claim every address: Int {
    shadow.allows(address)
      == ((old shadow).allows(address)
        and not any free in frees { is_in_granules(address, seats[free.handle], free.size) })
  }

  claim (old spans).is_prefix_of(spans)
  claim every address: Int {
    covers(spans, old spans.size, address)
      == any free in frees { is_in_block(address, seats[free.handle], free.size) }
  }

  var listed = spans.take()
  for free in frees {
    start = start_of(seats[free.handle])
    shadow.forbid(start, free.size.bytes())
    add_span(edit listed, start, free.size.bytes())
  }

  spans = listed
}

pub inline fn Heap.prefetch(self, seat: Seat) { @slots.prefetch(seat.slot) }

// Writes `length` bytes at `offset` from where the slot's block starts, if the shadow map allows
// all of them. Otherwise it writes nothing, and returns what's at the first byte that isn't
// allowed.
pub fn Heap.write(self, id: SlotId, offset: Int, length: u64, edit changes: Changes) -> Place? {
  require id < @slots.size

  // It's allowed just if the shadow map allows every byte.
  claim (result is none)
    == every address in @slots[id].start() + offset..@slots[id].start() + offset + length {
      @shadow.allows(address)
    }

  // A write that touches any red zone or freed block is refused, and changes nothing.
  claim every slot in @slots {
    every address in slot.low(@settings)..slot.high(@settings) {
      if 0 <= address - @slots[id].start() - offset < length and not slot.has_live_byte(address) {
        result is not none
      }
    }
  }

  claim if result is not none { changes == old changes }
  claim only_adds_writes(changes, old changes)
  claim every address: Int {
    covers(changes.written, old changes.written.size, address)
      == (result is none and 0 <= address - @slots[id].start() - offset < length)
  }

  // A write that stays inside its live block is allowed.
  claim if @slots[id].due == never_due and 0 <= offset and offset + length <= @slots[id].size {
    result is none
  }

  if length == 0 { return none }
  start = @address(id, offset) else return :outside
  allowed = @shadow.writable_run(start, length)
  if u64(allowed) < length { return @place_at(start + allowed) }

  add_span(edit changes.written, start, allowed)
  none
}

// The same as `write`, but quicker, for writes that the caller knows to be inside their live
// blocks.
pub simd fn Heap.write_inside(
  self,
  handles: [Handle],
  extents: [Extent],
  seats: [Seat],
  edit changes: Changes,
  is_in_step: ProofOnly<Bool>,
) {
  require extents.size == handles.size
  proved require not is_in_step
    or every k in 0..handles.size { is_allowed(@shadow, seats, handles[k], extents[k]) }

  // The shadow map allows every byte of every write, and just those bytes are written.
  claim every k in 0..handles.size { is_allowed(@shadow, seats, handles[k], extents[k]) }
  claim only_adds_writes(changes, old changes)
  claim every address: Int {
    covers(changes.written, old changes.written.size, address)
      == any k in 0..handles.size { touches(seats, handles[k], extents[k], address) }
  }

  var spans = [Span(0); 64]
  for from in 0..handles.size by 64 {
    // These were written by another core.
    for ahead in 128..192 by 16 { handles.prefetch(from + ahead) }
    for ahead in 128..192 by 8 { extents.prefetch(from + ahead) }

    end = min(from + 64, handles.size)
    write_some(
      @shadow,
      handles[from..end],
      extents[from..end],
      seats,
      edit spans,
      edit changes.written,
      is_in_step,
    )
  }
}

inline fn write_some(
  shadow: Shadow,
  handles: [Handle],
  extents: [Extent],
  seats: [Seat],
  edit spans: [Span; 64],
  edit written: List<Span>,
  is_in_step: ProofOnly<Bool>,
) {
  require 0 < handles.size <= 64, extents.size == handles.size
  proved require not is_in_step
    or every k in 0..handles.size { is_allowed(shadow, seats, handles[k], extents[k]) }
  claim every k in 0..handles.size { is_allowed(shadow, seats, handles[k], extents[k]) }
  claim (old written).is_prefix_of(written)
  claim every address: Int {
    covers(written, old written.size, address)
      == any k in 0..handles.size { touches(seats, handles[k], extents[k], address) }
  }

  var unsure = first_bits(handles.size)
  if handles.size == 64 {
    unsure = list_short_writes(shadow, handles, extents, seats, edit spans)
    written.extend(spans)
  }

  while unsure != 0 {
    invariant every k in 0..handles.size {
      has_bit(unsure, k) or is_allowed(shadow, seats, handles[k], extents[k])
    }

    invariant every address: Int {
      covers(written, old written.size, address) == any k in 0..handles.size {
        not has_bit(unsure, k) and touches(seats, handles[k], extents[k], address)
      }
    }

    k = masks.first_set_bit(unsure)
    unsure = masks.clear_first_set_bit(unsure)
    (start, length) = (start_of(seats[handles[k]]) + Int(extents[k].offset()), extents[k].length())
    if shadow.writable_run(start, length) < length {
      out_of_step(is_in_step, "the shadow map refused a write inside a live block")
    }

    add_span(edit written, start, Int(length))
  }
}

// Returns a bit for each write that one word of the shadow map doesn't allow, and leaves its span
// empty.
simd fn list_short_writes(
  shadow: Shadow,
  handles: [Handle],
  extents: [Extent],
  seats: [Seat],
  edit spans: [Span; 64],
) -> u64 {
  require handles.size == 64, extents.size == 64
  claim every k in 0..64 {
    is_listed(spans[k], has_bit(result, k), shadow, seats, handles[k], extents[k])
  }

  simd.enable_gathers()
  simd512.enable()
  var unsure: u64 = 0
  for at in 0..64 by 8 {
    invariant every k in 0..at {
      is_listed(spans[k], has_bit(unsure, k), shadow, seats, handles[k], extents[k])
    }

    invariant every k in at..64 { not has_bit(unsure, k) }

    var handle = [u32(0); 8], first = [u32(0); 8], starts = [u64(0); 8], words = [u64(0); 8]
    for k in 0..8 { handle[k] = handles[at + k] }
    for k in 0..8 { first[k] = seats[Int(handle[k])].granule }
    for k in 0..8 {
      starts[k] = u64(first[k]) * granule + extents[at + k].offset()
    }

    for k in 0..8 { words[k] = shadow.word_at(starts[k]) }

    var lengths = [u64(0); 8], listed = [Span(0); 8], bits: u32 = 0
    for k in 0..8 {
      length = extents[at + k].length()
      lengths[k] = if word_allows(words[k], starts[k] % granule + length) { length } else { 0 }
    }

    for k in 0..8 { listed[k] = span_of(starts[k], lengths[k]) }
    prove every k in 0..8 {
      is_listed(listed[k], lengths[k] == 0, shadow, seats, handles[at + k], extents[at + k])
    } by {
      word_is_enough(shadow, starts[k], words[k], extents[at + k].length())
    }

    spans[at..at + 8].copy_from(listed)
    for k in 0..8 {
      invariant every j in 0..32 { has_bit(bits, j) == (j < k and lengths[j] == 0) }

      bits |= if lengths[k] == 0 { u32(1) << k } else { 0 }
    }

    unsure = with_byte(unsure, at, bits)
  }

  unsure
}

// Says what's at `offset` from where the slot's block starts.
pub fn Heap.place(self, id: SlotId, offset: Int) -> Place {
  @place_at(@address(id, offset) else return :outside)
}

// Returns none if the address is outside the arena.
fn Heap.address(self, id: SlotId, offset: Int) -> Size? {
  start = @slots[id].start()
  if -start <= offset < @arena_size() - start { start + offset } else { none }
}

// This is a search, but it's only needed for a faulty write.
fn Heap.place_at(self, address: Size) -> Place {
  after = @slots.partition_point(slot => slot.start() - @settings.red_zone <= address)
  slot = @slots[after - 1]
  if not slot.start() <= address < slot.start() + slot.size { return :red_zone(slot.site) }

  if slot.due == never_due { return :live(slot.site) }
  if slot.due >= @clock { :quarantined(slot.site) } else { :released(slot.site) }
}

// The claims above are written in terms of these definitions.

// A slot's bytes, with its red zones, run from `low` up to `high`.
spec fn Slot.low(self, settings: Settings) -> Int { @start() - settings.red_zone }

spec fn Slot.high(self, settings: Settings) -> Int {
  @start() + capacity(class_for(@size)) + settings.red_zone
}

spec fn Slot.bytes(self, settings: Settings) -> Int { @high(settings) - @low(settings) }

spec fn Slot.has_live_byte(self, address: Int) -> Bool {
  @due == never_due and @start() <= address < @start() + @size
}

// Each block is inside the arena, with a whole red zone on both sides.
spec fn are_inside(slots: [Slot], granules: Int, settings: Settings) -> Bool {
  every slot in slots {
    slot.low(settings) >= 0 and slot.high(settings) <= granules * granule
  }
}

// No two blocks overlap, and nor do their red zones.
spec fn are_apart(slots: [Slot], settings: Settings) -> Bool {
  every i in 0..slots.size {
    every j in 0..i { slots[j].high(settings) <= slots[i].low(settings) }
  }
}

// A live block is writable. Red zones and freed blocks aren't.
spec fn allows_just_live_bytes(shadow: Shadow, slots: [Slot], settings: Settings) -> Bool {
  every slot in slots {
    every address in slot.low(settings)..slot.high(settings) {
      shadow.allows(address) == slot.has_live_byte(address)
    }
  }
}

// The quarantine has each freed slot once, under its own class, and no live one.
spec fn has_just_freed_slots(entries: SpecMap<SlotId, Entry>, slots: [Slot]) -> Bool {
  slots.size <= 1 << 32 and every id: SlotId {
    if id < slots.size and slots[id].due != never_due {
      entries.get(id) == Entry {
        seat: Seat { slot: id, granule: slots[id].granule },
        class: class_for(slots[id].size),
        due: slots[id].due,
      }
    } else {
      not entries.has(id)
    }
  }
}

// The bytes of the freed slots that will still be in quarantine at `now`, with their red zones.
spec fn bytes_held(slots: [Slot], settings: Settings, now: Int) -> Int {
  slots.sum(slot => if now <= slot.due < never_due { slot.bytes(settings) } else { 0 })
}

// A slot is due when it and the slots that were freed after it would be over the budget, so none
// leaves early or late. That leaves out a slot that an allocation has already taken to have left.
spec fn dues_are_right(slots: [Slot], settings: Settings, clock: Int, asked_at: Int) -> Bool {
  end = clock + settings.quarantine_budget
  (every now: Int {
    now < 0 or bytes_held(slots, settings, now) <= max(end - now, 0)
  })
    and every slot in slots {
      slot.due == never_due
        or (slot.due < end
          and (slot.due < asked_at or bytes_held(slots, settings, slot.due) == end - slot.due))
    }
}

// What these frees add to the quarantine. A slot that's larger than the whole budget skips it.
pub spec fn Settings.held_bytes(self, frees: [Free]) -> Int {
  frees.sum(free => if @slot_bytes(free.size) <= @quarantine_budget {
    @slot_bytes(free.size)
  } else {
    0
  })
}

// When a block that's freed at `now` is due to leave.
pub spec fn Settings.due(self, free: Free, now: Int) -> Int {
  if @slot_bytes(free.size) <= @quarantine_budget { now + @quarantine_budget } else { -1 }
}

// What the clock would say at an allocation, if no free had been put off.
pub spec fn time_of(alloc: Alloc, put_off: [Size], clock: Int) -> Int {
  clock + (put_off.get(alloc.frees_before) else 0)
}

pub spec fn have_own_handles(allocs: [Alloc]) -> Bool {
  every j in 0..allocs.size {
    every i in 0..j { allocs[i].handle != allocs[j].handle }
  }
}

// Whether each allocation has its own handle, and time never goes back.
pub spec fn are_orderly(allocs: [Alloc], put_off: [Size], clock: Int, asked_at: Int) -> Bool {
  have_own_handles(allocs) and every j in 0..allocs.size {
    asked_at <= time_of(allocs[j], put_off, clock) and every i in 0..j {
      time_of(allocs[i], put_off, clock) <= time_of(allocs[j], put_off, clock)
    }
  }
}

// Whether each block has a slot of its own, which is new or had left the quarantine by its time.
spec fn are_placed(
  allocs: [Alloc],
  seats: [Seat],
  slots: [Slot],
  before: [Slot],
  put_off: [Size],
  clock: Int,
) -> Bool {
  every j, alloc in allocs {
    seats.get(alloc.handle) is some(seat)
      and slots.get(seat.slot) == slot_for(alloc, seat)
      and (seat.slot >= before.size
        or before[seat.slot].due < min(time_of(alloc, put_off, clock), never_due))
      and every i in 0..j {
        seats.get(allocs[i].handle) is some(other) and other.slot != seat.slot
      }
  }
}

spec fn slot_for(alloc: Alloc, seat: Seat) -> Slot {
  Slot { granule: seat.granule, site: alloc.site, size: alloc.size.bytes(), due: never_due }
}

spec fn keeps_other_seats(seats: [Seat], before: [Seat], allocs: [Alloc]) -> Bool {
  seats.size == before.size and every handle, seat in before {
    seats[handle] == seat or any alloc in allocs { alloc.handle == handle }
  }
}

// Whether these blocks were live and are now freed, and no other block has changed.
spec fn are_freed(frees: [Free], seats: [Seat], slots: [Slot], before: [Slot]) -> Bool {
  slots.size == before.size
    and (every free in frees {
      seats.get(free.handle) is some(seat)
        and seat.slot < slots.size
        and before[seat.slot].has_live_block(seat, free.size)
        and slots[seat.slot].due != never_due
    })
    and every id, slot in before {
      slots[id] == Slot { ..slot, due: slots[id].due }
        and (slots[id].due == slot.due
          or any free in frees { seats.get(free.handle) is some(seat) and seat.slot == id })
    }
}

// Whether a write through this handle has a byte at this address.
pub spec fn touches(seats: [Seat], handle: Handle, extent: Extent, address: Int) -> Bool {
  seats.get(handle) is some(seat)
    and 0 <= address - start_of(seat) - extent.offset() < extent.length()
}

spec fn is_allowed(shadow: Shadow, seats: [Seat], handle: Handle, extent: Extent) -> Bool {
  every address: Int {
    not touches(seats, handle, extent, address) or shadow.allows(address)
  }
}

spec fn only_adds_writes(changes: Changes, before: Changes) -> Bool {
  before.written.is_prefix_of(changes.written)
    and changes.freed == before.freed
    and changes.marks == before.marks
}

pub spec fn is_in_block(address: Int, seat: Seat, size: Sized) -> Bool {
  start_of(seat) <= address < start_of(seat) + size.bytes()
}
