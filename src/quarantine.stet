// Holds freed slots back, first in and first out, and then offers them for reuse.
//
// Its clock counts the bytes that have been put in. A slot is *due* at its time of entry plus the
// budget, and has left once the clock is past that. So no single queue is needed. Each size class
// has its own, and only looks at the clock when a slot is asked for.
import ./size_classes { Class }

// A slot takes at least 32 bytes, so the largest arena has no more than 2^31 of them.
pub type SlotId = u32

// A slot, with the granule where its block starts, which saves looking that up.
pub data Seat { slot: SlotId = 0, granule: u32 = 0 }

pub const never_due = Int.max_value()

// This many slots are looked at together, so the ring has this much room past its end.
const step = 8

// What the quarantine knows of a slot. Only proofs keep these.
pub data Entry { seat: Seat, class: Class, due: Int }

type Queue {
  held: List<Seat> = List.filled(1 + step, Seat {}),   // This is a ring, from `head` up to `tail`.
  dues: List<Int> = List.filled(1 + step, never_due),  // At `tail` and past the ring, it's never.
  head: Size = 0,
  tail: Size = 0,
  vacant: List<Seat> = [],  // The last to leave is the first to be reused.
  vacancies: Size = 0,
  entries: ProofOnly<List<Entry>> = proof_only([]),  // These are in the order that they came in.
}
  claim @dues.size == @held.size and @vacancies <= @vacant.size
  claim @head + step < @held.size and @tail + step < @held.size
  claim @dues[@tail] == never_due
  claim every at in @dues.size - step..@dues.size { @dues[at] == never_due }
  // The vacant slots are the first entries, and the ring has the rest.
  claim @entries.size == @vacancies + distance(@head, @tail, @held.size - step)
  claim every i in 0..@vacancies { @vacant[i] == @entries[i].seat }
  claim ring_has(@held, @dues, @head, @entries, @vacancies)

spec fn distance(from: Int, to: Int, ring_size: Int) -> Int {
  if from <= to { to - from } else { to + ring_size - from }
}

// Whether the entries from `first` on are in the ring, starting at `head`.
spec fn ring_has(held: [Seat], dues: [Int], head: Int, entries: [Entry], first: Int) -> Bool {
  0 <= first and every i in first..entries.size {
    at = if head + i - first < held.size - step {
      head + i - first
    } else {
      head + i - first - (held.size - step)
    }

    held.get(at) == entries[i].seat and dues.get(at) == entries[i].due
  }
}

pub type Quarantine {
  queues: List<Queue> = List.filled(size_classes.count, Queue {}),
  pub readonly entries: ProofOnly<SpecMap<SlotId, Entry>> = proof_only(SpecMap<SlotId, Entry>()),
  // This is the latest time at which a slot has been asked for.
  pub readonly asked_at: ProofOnly<Int> = proof_only(0),
}
  claim @queues.size == size_classes.count and @asked_at >= 0
  // Each slot that's held is in its own class's queue, just once, and no other slot is.
  claim every class, queue in @queues {
    every entry in queue.entries {
      entry.class == class and @entries.get(entry.seat.slot) == entry
    }
  }
  claim every queue in @queues {
    every j in 0..queue.entries.size {
      every i in 0..j { queue.entries[i].seat.slot != queue.entries[j].seat.slot }
    }
  }
  claim every id: SlotId {
    if @entries.get(id) is some(entry) {
      entry.seat.slot == id and @queues[entry.class].entries.has(entry)
    }
  }
  // No slot is vacant before it's due.
  claim every queue in @queues {
    every i in 0..queue.vacancies { queue.entries[i].due < @asked_at }
  }

pub fn Quarantine.new() -> Quarantine { Quarantine {} }

// A class's slots have to come in the order that they're due.
pub inline fn Quarantine.hold(edit self, class: Class, seat: Seat, due: Int) {
  proved require not @entries.has(seat.slot)
  claim @entries == (old @entries).with_entry(seat.slot, Entry { seat, class, due })
  claim @asked_at == old @asked_at

  @queues[class].push(class, seat, due)
  @entries = proof_only(@entries.with_entry(seat.slot, Entry { seat, class, due }))
}

inline fn Queue.push(edit self, class: Class, seat: Seat, due: Int) {
  claim @entries == old @entries + [Entry { seat, class, due }] and @vacancies == old @vacancies

  tail = @tail
  next = if tail + 1 == @held.size - step { 0 } else { tail + 1 }
  @held[tail] = seat
  @dues[tail] = due
  @tail = next
  @entries = proof_only(@entries + [Entry { seat, class, due }])
  if next == @head {
    @tail = grow(edit @held, edit @dues, @head)
    @head = 0
  } else {
    @dues[next] = never_due
  }
}

// Moves a full ring's head to the front, makes room after its slots, and returns how many they are.
fn grow(edit held: List<Seat>, edit dues: List<Int>, head: Size) -> Size {
  require held.size == dues.size, head + step < held.size
  proved require every at in dues.size - step..dues.size { dues[at] == never_due }
  claim result == old held.size - step and result + step < held.size and held.size == dues.size
  claim every at in result..dues.size { dues[at] == never_due }
  claim every at in 0..result {
    from = if head + at < result { head + at } else { head + at - result }
    held[at] == (old held)[from] and dues[at] == (old dues)[from]
  }

  count = held.size - step
  held[..count].rotate_left(head)
  dues[..count].rotate_left(head)
  held.grow_by(count / 4 + 64, Seat {})
  dues.grow_by(count / 4 + 64, never_due)
  count
}

// Removes and returns the slot of this class that left last, if any has left by `now`.
pub inline fn Quarantine.reuse(edit self, class: Class, now: Int) -> Seat? {
  claim @asked_at == max(old @asked_at, now)
  claim if result is some(seat) {
    (old @entries).get(seat.slot) is some(entry)
      and entry.seat == seat
      and entry.class == class
      and entry.due < @asked_at
      and @entries == (old @entries).without(seat.slot)
  } else {
    @entries == old @entries
  }

  @asked_at = proof_only(max(@asked_at, now))
  @queues[class].release(now)
  seat = try @queues[class].pop()
  @entries = proof_only(@entries.without(seat.slot))
  seat
}

// Moves the slots that have left by `now` from the ring to the vacant ones.
inline fn Queue.release(edit self, now: Int) {
  claim @entries == old @entries and @vacancies >= old @vacancies
  claim every i in old @vacancies..@vacancies { @entries[i].due < now }

  var head = @head, vacancies = @vacancies
  loop {
    invariant head + step < @held.size and @vacancies <= vacancies <= @vacant.size
    invariant @entries.size == vacancies + distance(head, @tail, @held.size - step)
    invariant every i in 0..vacancies { @vacant[i] == @entries[i].seat }
    invariant every i in @vacancies..vacancies { @entries[i].due < now }

    // Copying a whole step, whether or not it has all left, is cheaper than a branch on each slot.
    count = count_left(@dues[head..head + step], now)
    if @vacant.size < vacancies + step { @vacant.grow_by(8 * step, Seat {}) }
    @vacant[vacancies..vacancies + step].copy_from(@held[head..head + step])
    vacancies += count
    head += count
    if head == @held.size - step { head = 0 } else if count < step { break }
  }

  (@head, @vacancies) = (head, vacancies)
  @dues.prefetch(head + 32)
  @held.prefetch(head + 32)
}

inline fn Queue.pop(edit self) -> Seat? {
  claim if result is some(seat) {
    @vacancies == old @vacancies - 1
      and seat == (old @entries)[@vacancies].seat
      and @entries == (old @entries).without(@vacancies)
  } else {
    self == old self
  }

  if @vacancies == 0 { return none }
  @vacancies -= 1
  @entries = proof_only(@entries.without(@vacancies))
  @vacant[@vacancies]
}

// Counts the slots at the start of a step that have left by `now`.
inline fn count_left(dues: [Int], now: Int) -> Size {
  require dues.size == step
  claim result <= step and every k in 0..result { dues[k] < now }

  var has_left: u32 = 0
  for k in 0..step {
    has_left |= if dues[k] < now { u32(1) << k } else { 0 }
  }

  (~has_left).trailing_zeros()
}
