// A plain checker for tests to compare the real one with. It takes one event at a time, keeps every
// block in a Map, and looks through the slots where the real one has a shadow map.
import ./checker { Outcome }
import ./heap { Place, Settings }
import ./faults { BadWrite, Block, Fault, Mistake, Problem, Stop }
import ./replay { Counts }
import ./report { Report, Summary }
import ./size_classes { capacity, class_for, max_bytes }
import ./trace { BlockId }

type Slot { start: Int, capacity: Int, size: Int, inside: Place }

type Model {
  settings: Settings,
  faults: Report,
  counts: Counts = Counts {},
  blocks: Map<BlockId, Block> = Map(),
  slot_of: Map<BlockId, Int> = Map(),
  sites: Map<List<u8>, ()> = Map(),
  slots: List<Slot> = [],
  arena_size: Size = 0,
  vacant: List<Int> = [],
  quarantine: Deque<Int> = Deque(),
  quarantined_bytes: Int = 0,
}

pub fn check(text: [u8], settings: Settings, max_examples: Size) -> Outcome {
  var model = Model { settings, faults: Report.new(max_examples) }, stop: Text? = none
  for index, line in text.lines() {
    model.apply(line, index + 1) catch problem {
      stop = Stop { line: index + 1, problem }.message()
      break
    }
  }

  summary = Summary {
    counts: model.counts,
    settings,
    arena_size: model.arena_size,
    shadow_size: model.arena_size / 16,
    sites: model.sites.keys(),
  }

  Outcome { summary, faults: model.faults, stop }
}

fn Model.apply(edit self, text: [u8], line: Size) {
  event = (trace.parse(text) catch e { fail Problem.malformed(e) }) else return
  match event {
    :alloc(id, size, site) => @allocate(id, size, site, line)
    :write(id, offset, length) => @write(id, offset, length, line)
    :free(id) => @free(id, line)
  }
}

fn Model.allocate(edit self, id: BlockId, requested: u64, site_name: [u8], line: Size) {
  if @blocks.get(id) is some(earlier) and earlier.freed_on is none {
    fail Problem.still_live(earlier.allocated_on)
  }

  if requested > max_bytes { fail Problem.heap_full }
  size = Int(requested)
  site = @sites.position_or_insert(site_name, ())
  slot = @find_slot(capacity(class_for(size)))
  @slots[slot].size = size
  @slots[slot].inside = :live(site)
  @blocks[id] = Block { size, site, allocated_on: line, freed_on: none }
  @slot_of[id] = slot
  @counts.allocations += 1
}

fn Model.find_slot(edit self, needed: Int) -> Int {
  if @vacant.find_last_where(slot => @slots[slot].capacity == needed) is some(at) {
    return @vacant.remove(at)
  }

  start = @arena_size + @settings.red_zone
  if start + needed + @settings.red_zone > @settings.limit { fail Problem.heap_full }
  @arena_size = start + needed + @settings.red_zone
  @slots.push(Slot { start, capacity: needed, size: 0, inside: :outside })
  @slots.size - 1
}

fn Model.write(edit self, id: BlockId, offset: Int, length: u64, line: Size) {
  block = @blocks.get(id) else fail Problem.never_allocated
  @counts.writes += 1
  if length == 0 { return }
  mistake: Mistake = if block.freed_on is not none {
    :stale_write
  } else if offset < 0 {
    :underrun
  } else if i128(offset) + i128(length) > block.size {
    :overrun
  } else {
    return
  }

  landed = @landing(i128(@slots[@slot_of[id]].start) + offset, length)
  @faults.add(Fault { line, mistake, block, write: BadWrite { offset, length, landed } })
}

fn Model.landing(self, address: i128, length: u64) -> Place {
  slot = @slots.first_where(other => address < other.start + other.capacity + @settings.red_zone)
    else return :outside
  if address < 0 { return :outside }

  end = slot.start + slot.size
  runs_over = slot.inside is :live(_) and address + i128(length) > end
  if slot.start <= address < end and not runs_over { slot.inside } else { :red_zone(slot.owner()) }
}

fn Slot.owner(self) -> Size {
  match @inside {
    :live(owner) | :quarantined(owner) | :released(owner) => owner
    else => panic("every slot has had a block")
  }
}

fn Model.free(edit self, id: BlockId, line: Size) {
  block = @blocks.get(id) else fail Problem.never_allocated
  @counts.frees += 1
  if block.freed_on is not none {
    return @faults.add(Fault { line, mistake: :double_free, block, write: none })
  }

  @blocks[id].freed_on = line
  slot = @slot_of[id]
  if @slot_bytes(slot) > @settings.quarantine_budget { return @release(slot) }

  @slots[slot].inside = :quarantined(block.site)
  @quarantine.push_back(slot)
  @quarantined_bytes += @slot_bytes(slot)
  while @quarantined_bytes > @settings.quarantine_budget
      and @quarantine.pop_front() is some(oldest) {
    @quarantined_bytes -= @slot_bytes(oldest)
    @release(oldest)
  }
}

fn Model.release(edit self, slot: Int) {
  @slots[slot].inside = :released(@slots[slot].owner())
  @vacant.push(slot)
}

fn Model.slot_bytes(self, slot: Int) -> Int { @slots[slot].capacity + 2 * @settings.red_zone }
