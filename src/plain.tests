// A plain checker for tests to compare the real one with. It takes one event at a time, keeps every
// block in a Map, and looks through the slots where the real one has a shadow map. All that it
// takes from the program is the types of its settings.
import ./addresses { AddressRange }
import ./heap { Settings }
import ./plain_text { Finding, counted, printable, what_stores_hide }

// `writes` has the write that each store stood for, by its line. `sites` has those of the
// allocations that were replayed.
pub data Expected {
  text: Text,
  stop: Text?,
  events: Int,
  faults: Int,
  writes: Map<Int, Text>,
  sites: List<List<u8>>,
}

type Block { size: Int, site: List<u8>, slot: Int, allocated_on: Int, freed_on: Int? = none }
type State = live | quarantined | released

type Slot {
  start: Int,
  capacity: Int,
  size: Int = 0,
  site: List<u8> = [],
  state: State = :released,
}

type Stopped { reason: Text }

type Model {
  settings: Settings,
  addresses: AddressRange?,
  findings: List<Finding> = [],
  strays: List<Text> = [],
  outside: Int = 0,
  stood_for: Map<Int, Text> = Map(),
  known_to_stores: List<i128> = [],  // These are the ids of the live and remembered blocks.
  sites: Set<List<u8>> = Set(),
  allocations: Int = 0,
  writes: Int = 0,
  frees: Int = 0,
  blocks: Map<i128, Block> = Map(),
  slots: List<Slot> = [],
  arena_size: Int = 0,
  vacant: List<Int> = [],
  quarantine: Deque<Int> = Deque(),
  quarantined_bytes: Int = 0,
}

pub fn check(
  text: [u8],
  settings: Settings,
  max_examples: Size,
  addresses: AddressRange? = none,
) -> Expected {
  var model = Model { settings, addresses }, stop: Text? = none
  parts = (text.strip_prefix("\u{feff}") else text).split('\n').list()
  whole_lines = parts[..parts.size - 1]
  for index, line in whole_lines {
    model.apply(line, index + 1) catch stopped {
      stop = "line {index + 1}: {stopped.reason}"
      break
    }
  }

  if stop is none and not parts[whole_lines.size].is_empty() {
    stop = "line {parts.size}: {no_newline}"
  }

  warning = if stop is none { "" } else { "INCOMPLETE: the replay stopped before the end.\n" }
  ending = if addresses is none { "" } else { "\n{what_stores_hide}" }
  Expected {
    text: warning
      + model.overview()
      + plain_text.verdict(model.findings, model.strays, max_examples, stop)
      + ending,
    stop,
    events: model.allocations + model.writes + model.frees,
    faults: model.findings.size + model.strays.size,
    writes: model.stood_for,
    sites: model.sites.keys(),
  }
}

fn Model.overview(self) -> Text {
  addresses = @addresses.map(
    range => "Addresses 0x{range.first.hex(1)} to 0x{range.last.hex(1)}, with {counted(@outside, "store")} outside them.\n"
  )
  "Replayed {counted(@allocations + @writes + @frees, "event")}: "
    + "{counted(@allocations, "allocation")}, {counted(@writes, "write")} and "
    + "{counted(@frees, "free")}.\nHeap {counted(@arena_size, "byte")}, "
    + "shadow map {counted(@arena_size / 16, "byte")}, "
    + "red zones {counted(@settings.red_zone, "byte")}, "
    + "quarantine {counted(@settings.quarantine_budget, "byte")}.\n{addresses else ""}\n"
}

fn Model.apply(edit self, text: [u8], line: Int) {
  match plain_text.read(text, @addresses is not none) {
    :blank => {}
    :alloc(id, size, site) => @allocate(id, size, site, line)
    :write(id, offset, length) => @write(id, offset, length, line)
    :store(address, length) => @store(address, length, line)
    :free(id) => @free(id, line)
    :malformed(reason) => fail Stopped { reason }
  }
}

pub const no_newline =
  "this line has no newline, so it may have been cut short; add one if it's whole"

const no_room = "the heap has no room for this block; raise --heap, or lower --quarantine"
const no_block = "no block with this id has been allocated"

fn Model.allocate(edit self, id: i128, requested: i128, site: [u8], line: Int) {
  if @blocks.get(id) is some(earlier) and earlier.freed_on is none {
    fail Stopped { reason: "this id is still in use by the block from line {earlier.allocated_on}" }
  }

  if @addresses is some(range) { @take_addresses(range, id, id + max(requested, 1)) }
  if requested > @settings.limit { fail Stopped { reason: no_room } }
  size = Int(requested)
  slot = @find_slot(capacity_for(size))
  @slots[slot] = Slot { ..@slots[slot], size, site, state: :live }
  @blocks[id] = Block { size, site, slot, allocated_on: line }
  @sites.add(site)
  @allocations += 1
}

// This is the address after the last that a block covers.
fn Model.end_of(self, id: i128) -> i128 { id + max(@blocks[id].size, 1) }

fn Model.take_addresses(edit self, range: AddressRange, start: i128, end: i128) {
  if start < range.first or end - 1 > range.last {
    fail Stopped { reason: "this block isn't inside --addresses" }
  }

  overlapped = @known_to_stores.filter(id => id < end and start < @end_of(id))
  if overlapped.filter(id => @blocks[id].freed_on is none).min() is some(lowest) {
    line = @blocks[lowest].allocated_on
    fail Stopped { reason: "this block overlaps the live block from line {line}" }
  }

  @known_to_stores.retain(id => not overlapped.has(id))
  @known_to_stores.push(start)
}

fn Model.store(edit self, address: i128, length: i128, line: Int) {
  range = @addresses else panic("a store is only read with --addresses")
  has_byte_in_range = max(address, range.first) <= min(address + length - 1, range.last)
  if has_byte_in_range and @owner(address, length) is some(id) {
    @stood_for[line] = "write {id} {address - id} {length}"
    return @write(id, address - id, length, line)
  }

  @writes += 1
  if has_byte_in_range {
    bytes = if length == 1 { "byte" } else { "bytes" }
    @strays.push("    line {line}: wrote {length} {bytes} at 0x{u64(address).hex(1)}\n")
  } else if length > 0 {
    @outside += 1
  }
}

fn Model.owner(self, address: i128, length: i128) -> i128? {
  (distance, nearest) = try @known_to_stores.map(id => (@distance(id, address), id)).min()
  if distance <= @settings.red_zone { return nearest }

  (from, to) = (address - @settings.red_zone, address + length + @settings.red_zone)
  lowest = try @known_to_stores.filter(id => id < to and from < @end_of(id)).min()
  if address - lowest >= Int.min_value() { lowest } else { none }
}

fn Model.distance(self, id: i128, address: i128) -> i128 {
  if address < id {
    id - address
  } else if address < @end_of(id) {
    0
  } else {
    address - @end_of(id) + 1
  }
}

// Capacities go up by 16 bytes as far as 128, and then there are four for each doubling.
fn capacity_for(size: Int) -> Int {
  var step = 16
  while size > 8 * step { step *= 2 }
  size.round_up(step)
}

fn Model.find_slot(edit self, needed: Int) -> Int {
  if @vacant.find_last_where(slot => @slots[slot].capacity == needed) is some(at) {
    return @vacant.remove(at)
  }

  start = @arena_size + @settings.red_zone
  if start + needed + @settings.red_zone > @settings.limit { fail Stopped { reason: no_room } }
  @arena_size = start + needed + @settings.red_zone
  @slots.push(Slot { start, capacity: needed })
  @slots.size - 1
}

fn Model.write(edit self, id: i128, offset: i128, length: i128, line: Int) {
  block = @blocks.get(id) else fail Stopped { reason: no_block }
  @writes += 1
  if length == 0 { return }
  kind: Str = if block.freed_on is not none {
    "stale write"
  } else if offset < 0 {
    "underrun"
  } else if offset + length > block.size {
    "overrun"
  } else {
    return
  }

  landed = @landing(@slots[block.slot].start + offset, length)
  action = "wrote {length} byte{if length == 1 { "" } else { "s" }} at offset {offset}, {landed}"
  @findings.push(finding(block, kind, landed.starts_with("into a live"), line, action))
}

fn finding(block: Block, kind: Str, has_escaped: Bool, line: Int, action: Str) -> Finding {
  freed = if block.freed_on is some(freed_on) { " and freed on line {freed_on}" } else { "" }
  details = "    line {line}: {action}\n      the block of {counted(block.size, "byte")} "
    + "was allocated on line {block.allocated_on}{freed}\n"
  Finding { site: block.site, kind, has_escaped, details }
}

fn Model.landing(self, address: i128, length: i128) -> Text {
  slot = @slots.first_where(other => address < other.start + other.capacity + @settings.red_zone)
    else return "outside the heap"
  if address < 0 { return "outside the heap" }

  (end, site) = (slot.start + slot.size, printable(slot.site))
  runs_over = slot.state is :live and address + length > end
  if not slot.start <= address < end or runs_over {
    return "into the red zone of a block from {site}"
  }

  match slot.state {
    :live => "into a live block from {site}"
    :quarantined => "into a quarantined block from {site}"
    :released => "into a freed block from {site}, out of quarantine"
  }
}

fn Model.free(edit self, id: i128, line: Int) {
  if id != 0 and not @blocks.has(id) { fail Stopped { reason: no_block } }
  @frees += 1
  block = @blocks.get(id) else return
  if block.freed_on is not none {
    return @findings.push(finding(block, "double free", false, line, "freed again"))
  }

  @blocks[id].freed_on = line
  slot = block.slot
  if @slot_bytes(slot) > @settings.quarantine_budget { return @release(slot) }

  @slots[slot].state = :quarantined
  @quarantine.push_back(slot)
  @quarantined_bytes += @slot_bytes(slot)
  while @quarantined_bytes > @settings.quarantine_budget
      and @quarantine.pop_front() is some(oldest) {
    @quarantined_bytes -= @slot_bytes(oldest)
    @release(oldest)
  }
}

fn Model.release(edit self, slot: Int) {
  @slots[slot].state = :released
  @vacant.push(slot)
}

fn Model.slot_bytes(self, slot: Int) -> Int { @slots[slot].capacity + 2 * @settings.red_zone }
