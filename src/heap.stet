// The checking heap. Its arena is one byte array, cut into slots that lie end to end:
//
//     | red zone | block | slack | red zone | red zone | block | slack | red zone | …
//
// A slot keeps its place and its size class for good, and holds one block after another. Its slack
// counts as red zone. Every byte outside a live block is poison, and nothing about a slot is stored
// in the arena, where a stray write could reach it.
import ./shadow { Shadow, granule }
import ./size_classes { Bytes, Class, capacity, class_for }

const poison: u8 = 0xdd

// A trace doesn't record what was written, so every write stores this.
const written: u8 = 0x57

pub type RedZone = Int
  where granule <= it <= size_classes.max_bytes and it % granule == 0,
    "must be a multiple of 16, from 16 up to 64G"

pub data Settings {
  limit: Bytes,  // The arena grows on demand, up to this size.
  red_zone: RedZone,
  quarantine_budget: Bytes,  // This counts whole slots, with their red zones.
}

// A slot takes at least 32 bytes, so the largest arena has no more than 2^31 of them.
pub type SlotId = u32

type State = live | quarantined | vacant

// `start`, `size` and `owner` describe the slot's block, or its last one.
type Slot { start: Bytes, size: Bytes, owner: Size, class: Class, state: State }

pub type Heap {
  pub readonly settings: Settings,
  arena: List<u8> = [],
  shadow: Shadow = Shadow.new(),
  slots: List<Slot> = [],  // These are in order of address.
  vacant: List<List<SlotId>> = List.filled(size_classes.count, []),  // There's one for each class.
  quarantine: Deque<SlotId> = Deque(),  // The oldest is first.
  quarantined_bytes: Size = 0,
}
  claim @arena.size == @shadow.size() * granule and @vacant.size == size_classes.count
  // Each block is inside the arena, with a whole red zone on both sides.
  claim every slot in @slots {
    slot.start % granule == 0
      and slot.size <= capacity(slot.class)
      and slot.low(@settings) >= 0
      and slot.high(@settings) <= @arena.size
  }
  // No two blocks overlap, and nor do their red zones.
  claim every i in 0..@slots.size {
    every j in 0..i { @slots[j].high(@settings) <= @slots[i].low(@settings) }
  }
  // A live block is writable. Red zones and freed blocks aren't.
  claim every slot in @slots {
    every address in slot.low(@settings)..slot.high(@settings) {
      @shadow.allows(address) == slot.has_live_byte(address)
    }
  }
  // A slot that's waiting for reuse is vacant, and is listed once.
  claim every class, ids in @vacant {
    has_no_repeats(ids) and every id in ids {
      id < @slots.size and @slots[id].state is :vacant and @slots[id].class == class
    }
  }
  claim every i in 0..@quarantine.size {
    @quarantine[i] < @slots.size and @slots[@quarantine[i]].state is :quarantined
  }
  claim every i in 0..@quarantine.size {
    every j in 0..i { @quarantine[i] != @quarantine[j] }
  }
  claim @quarantined_bytes <= @settings.quarantine_budget

// There's no room for another slot within the limit.
pub data Full {}

// What's at an address. A case holds the owner that was given for the block there.
pub type Place = live(Size) | red_zone(Size) | quarantined(Size) | released(Size) | outside

pub fn Heap.new(settings: Settings) -> Heap { Heap { settings } }

pub fn Heap.arena_size(self) -> Size { @arena.size }
pub fn Heap.shadow_size(self) -> Size { @shadow.size() }

// `owner` is any number that the caller wants to get back in a Place.
pub fn Heap.allocate(edit self, size: Bytes, owner: Size) -> SlotId {
  // The new block has the size that was asked for, and takes no live or quarantined block's slot.
  claim if succeeds {
    result < @slots.size
      and @slots[result].state is :live
      and @slots[result].size == size
      and @slots[result].owner == owner
  }

  claim @slots.size >= old @slots.size
  claim every id, slot in old @slots { slot.state is :vacant or @slots[id] == slot }
  claim if succeeds and result < old @slots.size { (old @slots)[result].state is :vacant }
  claim if fails {
    old @arena.size + capacity(class_for(size)) + 2 * @settings.red_zone > @settings.limit
  }

  class = class_for(size)
  id = @vacant[class].pop() else { @add_slot(class) }
  start = @slots[id].start
  @slots[id] = Slot { start, size, owner, class, state: :live }
  @shadow.allow(start, size)
  id
}

// Adds a vacant slot at the end of the arena.
fn Heap.add_slot(edit self, class: Class) -> SlotId {
  bytes = @slot_bytes(class)
  if bytes > @settings.limit - @arena.size { fail Full {} }

  start = @arena.size + @settings.red_zone
  @slots.push(Slot { start, size: 0, owner: 0, class, state: :vacant })
  @arena.grow_by(bytes, poison)
  @shadow.grow_by(bytes)
  u32(@slots.size - 1)
}

fn Heap.slot_bytes(self, class: Class) -> Size { capacity(class) + 2 * @settings.red_zone }

// Poisons the block and quarantines it, releasing the oldest blocks there to make room.
pub fn Heap.free(edit self, id: SlotId) {
  require id < @slots.size and @slots[id].state is :live

  // The block is no longer live, and every other live block still is.
  claim @slots.size == old @slots.size and @slots[id].state is not :live
  claim every other, slot in old @slots {
    if other != id and slot.state is :live { @slots[other] == slot }
  }

  // It's poisoned, and it's in quarantine unless it's larger than the whole budget.
  claim every address in (old @slots)[id].start..(old @slots)[id].start + (old @slots)[id].size {
    @arena[address] == poison
  }

  claim (@slots[id].state is :quarantined)
    == (@slots[id].high(@settings) - @slots[id].low(@settings) <= @settings.quarantine_budget)

  slot = @slots[id]
  @shadow.forbid(slot.start, slot.size)
  @arena[slot.start..slot.start + slot.size].fill(poison)
  @slots[id].state = :quarantined

  // A block that could never fit mustn't push all the others out.
  bytes = @slot_bytes(slot.class)
  if bytes > @settings.quarantine_budget { return @release(id) }

  while @quarantined_bytes + bytes > @settings.quarantine_budget {
    invariant every i in 0..@quarantine.size { @quarantine[i] != id }

    @release_oldest()
  }

  @quarantine.push_back(id)
  @quarantined_bytes += bytes
}

fn Heap.release_oldest(edit self) {
  claim @slots.size == old @slots.size and @arena == old @arena and @settings == old @settings
  claim @quarantine.size == old @quarantine.size - 1
  claim every i in 0..@quarantine.size { @quarantine[i] == (old @quarantine)[i + 1] }
  claim every id, slot in old @slots { id == (old @quarantine)[0] or @slots[id] == slot }

  id = @quarantine.pop_front() else panic("bytes are only counted for quarantined slots")
  prove every i in 0..@quarantine.size { @quarantine[i] == (old @quarantine)[i + 1] }
  @quarantined_bytes -= @slot_bytes(@slots[id].class)
  @release(id)
}

// Lets a freed slot be reused. It stays poisoned and unwritable until then.
fn Heap.release(edit self, id: SlotId) {
  proved require id < @slots.size
    and @slots[id].state is :quarantined
    and every i in 0..@quarantine.size { @quarantine[i] != id }

  slot = @slots[id]
  from = slot.start - @settings.red_zone
  if not is_poison(@arena[from..from + @slot_bytes(slot.class)]) {
    panic("the shadow map let a write through to a red zone or a freed block")
  }

  @slots[id].state = :vacant
  @vacant[slot.class].push(id)
}

// With no early exit, this loop is vectorized.
fn is_poison(bytes: [u8]) -> Bool {
  var difference: u8 = 0
  for byte in bytes { difference |= byte ^ poison }
  difference == 0
}

// Writes `length` bytes at `offset` from where the slot's block starts, if the shadow map allows
// all of them. Otherwise it writes nothing, and returns what's at the first byte that isn't
// allowed.
pub fn Heap.write(edit self, id: SlotId, offset: Int, length: u64) -> Place? {
  require id < @slots.size

  // A write that touches any red zone or freed block is refused, and changes nothing.
  claim every slot in @slots {
    every address in slot.low(@settings)..slot.high(@settings) {
      if 0 <= address - @slots[id].start - offset < length and not slot.has_live_byte(address) {
        result is not none
      }
    }
  }

  claim if result is not none { @arena == old @arena }

  // A write that stays inside its live block is allowed.
  claim if @slots[id].state is :live and 0 <= offset and offset + length <= @slots[id].size {
    result is none
  }

  if length == 0 { return none }
  start = @address(id, offset) else return :outside
  allowed = @shadow.writable_run(start, length)
  if u64(allowed) < length { return @place_at(start + allowed) }

  @arena[start..start + allowed].fill(written)
  none
}

// Says what's at `offset` from where the slot's block starts.
pub fn Heap.place(self, id: SlotId, offset: Int) -> Place {
  @place_at(@address(id, offset) else return :outside)
}

// Returns none if the address is outside the arena.
fn Heap.address(self, id: SlotId, offset: Int) -> Size? {
  start = @slots[id].start
  if -start <= offset < @arena.size - start { start + offset } else { none }
}

// This is a search, but it's only needed for a faulty write.
fn Heap.place_at(self, address: Size) -> Place {
  after = @slots.partition_point(slot => slot.start - @settings.red_zone <= address)
  slot = @slots[after - 1]
  if not slot.start <= address < slot.start + slot.size { return :red_zone(slot.owner) }

  match slot.state {
    :live => :live(slot.owner)
    :quarantined => :quarantined(slot.owner)
    :vacant => :released(slot.owner)
  }
}

// The claims above are written in terms of these definitions.

// A slot's bytes, with its red zones, run from `low` up to `high`.
spec fn Slot.low(self, settings: Settings) -> Int { @start - settings.red_zone }
spec fn Slot.high(self, settings: Settings) -> Int { @start + capacity(@class) + settings.red_zone }

spec fn Slot.has_live_byte(self, address: Int) -> Bool {
  @state is :live and @start <= address < @start + @size
}

spec fn has_no_repeats(ids: [SlotId]) -> Bool {
  every i in 0..ids.size {
    every j in 0..i { ids[i] != ids[j] }
  }
}
