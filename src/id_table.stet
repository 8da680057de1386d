// A map from a trace's block ids to values.
//
// Most tracers number their blocks in order, and a list serves such ids with far fewer cache misses
// than a hash table does. Any other id, such as an address, goes in a Map.

pub type IdTable<T: Owned> {
  first_id: u64 = 0,
  in_order: List<T> = [],       // This has the ids from `first_id` on, with no gaps.
  others: Map<u64, T> = Map(),  // The list is asked first, so it may grow over an id that's here.
}

pub fn IdTable.new() -> IdTable<T> { IdTable {} }

pub fn IdTable.get(self, id: u64) -> edit T? {
  if @position(id) is some(at) and at < @in_order.size {
    @in_order[at]
  } else {
    try @others.get(id)
  }
}

pub fn IdTable.put(edit self, id: u64, take value: T) {
  if @in_order.is_empty() { @first_id = id }
  match @position(id) {
    some(at) if at < @in_order.size => @in_order[at] = value
    some(_) => @in_order.push(value)
    none => @others[id] = value
  }
}

// Returns the id's place in the list, which may be just past the end.
fn IdTable.position(self, id: u64) -> Size? {
  if id >= @first_id and id - @first_id <= u64(@in_order.size) { Int(id - @first_id) } else { none }
}

type NearbyId = u64 where it < 8

test "it behaves like a Map" (ids: List<NearbyId>, is_high: Bool) {
  base: u64 = if is_high { u64.max_value() - 7 } else { 0 }
  var table = IdTable<Int>.new(), model = Map<u64, Int>()
  for value, id in ids {
    table.put(base + id, value)
    model[base + id] = value
    for other in u64(0)..8 { expect table.get(base + other) == model.get(base + other) }
  }
}
