// Holds freed slots back, first in and first out, and then offers them for reuse.
//
// Its clock counts the bytes that have been put in. A slot is *due* at its time of entry plus the
// budget, and has left once the clock is past that. So no single queue is needed. Each size class
// has its own, and only looks at the clock when a slot is asked for.
import ./size_classes { Class }

// A slot takes at least 32 bytes, so the largest arena has no more than 2^31 of them.
pub type SlotId = u32

// A slot, with the granule where its block starts, which saves looking that up.
pub data Seat { slot: SlotId = 0, granule: u32 = 0 }

pub const never_due = Int.max_value()

// This many slots are looked at together, so the ring has this much room past its end.
const step = 8

type Queue {
  held: List<Seat> = List.filled(1 + step, Seat {}),   // This is a ring, from `head` up to `tail`.
  dues: List<Int> = List.filled(1 + step, never_due),  // At `tail` and past the ring, it's never.
  head: Size = 0,
  tail: Size = 0,
  vacant: List<Seat> = [],  // The last to leave is the first to be reused.
  vacancies: Size = 0,
}
  claim @dues.size == @held.size and @vacancies <= @vacant.size
  claim @head + step < @held.size and @tail + step < @held.size
  claim every at in @dues.size - step..@dues.size { @dues[at] == never_due }

pub type Quarantine { queues: List<Queue> = List.filled(size_classes.count, Queue {}) }
  claim @queues.size == size_classes.count

pub fn Quarantine.new() -> Quarantine { Quarantine {} }

// A class's slots, in the order that they came in.
pub spec fn Quarantine.seats(self, class: Int) -> [Seat] {
  require 0 <= class < size_classes.count

  queue = @queues[class]
  held = if queue.head <= queue.tail {
    queue.held[queue.head..queue.tail]
  } else {
    queue.held[queue.head..queue.held.size - step] + queue.held[..queue.tail]
  }

  queue.vacant[..queue.vacancies] + held
}

// A class's slots have to come in the order that they're due.
pub inline fn Quarantine.hold(edit self, class: Class, seat: Seat, due: Int) {
  edit queue = @queues[class]
  tail = queue.tail
  next = if tail + 1 == queue.held.size - step { 0 } else { tail + 1 }
  queue.held[tail] = seat
  queue.dues[tail] = due
  queue.tail = next
  if next == queue.head { queue.grow() } else { queue.dues[next] = never_due }
}

// The ring is full.
fn Queue.grow(edit self) {
  count = @held.size - step
  @held[..count].rotate_left(@head)
  @dues[..count].rotate_left(@head)
  @held.grow_by(count / 4 + 64, Seat {})
  @dues.grow_by(count / 4 + 64, never_due)
  (@head, @tail) = (0, count)
}

// Removes and returns the slot of this class that left last, if any has left by `now`.
pub inline fn Quarantine.reuse(edit self, class: Class, now: Int) -> Seat? {
  edit queue = @queues[class]
  var head = queue.head, vacancies = queue.vacancies
  loop {
    // Copying a whole step, whether or not it has all left, is cheaper than a branch on each slot.
    count = count_left(queue.dues[head..head + step], now)
    if queue.vacant.size < vacancies + step { queue.vacant.grow_by(8 * step, Seat {}) }
    queue.vacant[vacancies..vacancies + step].copy_from(queue.held[head..head + step])
    vacancies += count
    head += count
    if head == queue.held.size - step { head = 0 } else if count < step { break }
  }

  queue.head = head
  queue.dues.prefetch(head + 32)
  queue.held.prefetch(head + 32)
  if vacancies == 0 { return none }
  queue.vacancies = vacancies - 1
  queue.vacant[vacancies - 1]
}

// Counts the slots at the start of a step that have left by `now`.
inline fn count_left(dues: [Int], now: Int) -> Size {
  require dues.size == step
  claim result <= step and every k in 0..result { dues[k] < now }

  var has_left: u32 = 0
  for k in 0..step {
    has_left |= if dues[k] < now { u32(1) << k } else { 0 }
  }

  (~has_left).trailing_zeros()
}
