// Terms that only the claims of the heap's helpers use.
part of heap

// Whether only these allocations' slots have changed.
spec fn keeps_other_slots(slots: [Slot], before: [Slot], allocs: [Alloc], seats: [Seat]) -> Bool {
  every id, slot in before {
    slots.get(id) == slot
      or any alloc in allocs { seats.get(alloc.handle) is some(seat) and seat.slot == id }
  }
}

// Whether each allocation has found a freed slot of its class, and no two have the same one.
spec fn are_free_for(allocs: [Alloc], found: [Seat], slots: [Slot]) -> Bool {
  found.size == allocs.size and every j, seat in found {
    slots.get(seat.slot) is some(slot)
      and slot.due != never_due
      and slot.granule == seat.granule
      and class_for(slot.size) == allocs[j].size.class()
      and every i in 0..j { found[i].slot != seat.slot }
  }
}

// Whether just these slots have been taken out of the quarantine.
spec fn are_taken(
  found: [Seat],
  entries: SpecMap<SlotId, Entry>,
  before: SpecMap<SlotId, Entry>,
) -> Bool {
  (every seat in found { not entries.has(seat.slot) }) and every id: SlotId {
    entries.get(id) == before.get(id) or any seat in found { seat.slot == id }
  }
}

// Whether the allocations are in the slots that they found, and no other slot has changed.
spec fn are_occupied(allocs: [Alloc], found: [Seat], slots: [Slot], before: [Slot]) -> Bool {
  found.size == allocs.size
    and (every k, seat in found { slots.get(seat.slot) == slot_for(allocs[k], seat) })
    and every id, slot in before {
      slots.get(id) == slot or any seat in found { seat.slot == id }
    }
}

spec fn are_in_same_places(slots: [Slot], before: [Slot]) -> Bool {
  slots.size == before.size and every id, slot in before {
    slots[id].granule == slot.granule and class_for(slots[id].size) == class_for(slot.size)
  }
}

spec fn is_in_granules(address: Int, seat: Seat, size: Sized) -> Bool {
  start_of(seat) <= address < start_of(seat) + size.bytes().round_up(granule)
}

// Freeing a block keeps the dues right.
proof fn due_is_right(
  slots: [Slot],
  settings: Settings,
  clock: Int,
  asked_at: Int,
  id: Int,
  due: Int,
  later: Int,
) {
  require dues_are_right(slots, settings, clock, asked_at), clock >= 0, asked_at >= 0
  require 0 <= id < slots.size and slots[id].due == never_due and due < never_due
  require (due == -1 and later == clock)
    or (due == clock + settings.quarantine_budget and later == clock + slots[id].bytes(settings))
  claim dues_are_right(slots.with_item_at(id, Slot { ..slots[id], due }), settings, later, asked_at)
}

// So does reusing slots that have left.
proof fn dues_stay_right(
  slots: [Slot],
  before: [Slot],
  settings: Settings,
  clock: Int,
  was_asked_at: Int,
  asked_at: Int,
) {
  require dues_are_right(before, settings, clock, was_asked_at), was_asked_at <= asked_at
  require slots.size == before.size and every id, slot in before {
    slots[id] == slot or (slot.due < asked_at and slots[id].due == never_due)
  }

  claim dues_are_right(slots, settings, clock, asked_at)

  prove every now: Int {
    bytes_held(slots, settings, now) <= bytes_held(before, settings, now)
      and (now < asked_at or bytes_held(slots, settings, now) == bytes_held(before, settings, now))
  }
}

// Whether the span is empty if the write is unsure, and is otherwise the write, which is allowed.
spec fn is_listed(
  span: Span,
  is_unsure: Bool,
  shadow: Shadow,
  seats: [Seat],
  handle: Handle,
  extent: Extent,
) -> Bool {
  (is_unsure or is_allowed(shadow, seats, handle, extent)) and every address: Int {
    span.has(address) == (not is_unsure and touches(seats, handle, extent, address))
  }
}
