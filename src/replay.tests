import ./faults { Problem }
import ./samples { trace_of }
import ./size_classes { Bytes }
import ./stages
import ./trace { BlockId, Event }

fn small_heap(quarantine_budget: Bytes) -> heap.Settings {
  heap.Settings { limit: 1 << 20, red_zone: 16, quarantine_budget }
}

// Replays lines that are separated by semicolons, and gives each fault's line, mistake, site and
// landing place. Sites are numbered as they appear, so a is 0 and b is 1.
fn faults(script: Str, quarantine_budget: Bytes = 1000) -> List<Text> {
  settings = small_heap(quarantine_budget)
  text = trace_of(script).utf8_lossy()
  found = stages.faults_in([text], settings)
  expect stages.faults_in(text.lines().map(line => "{line}\n"), settings) == found
  found.map(((fault, site)) => {
    landed = if fault.write is some(write) { " in {write.landed}" } else { "" }
    "{fault.line} {fault.mistake.title} of {site}{landed}"
  })
}

// With red zones of 16 bytes, block 2 starts 48 bytes after block 1.
const two_blocks = "alloc 1 16 a; alloc 2 16 b"

test "a clean trace raises nothing" {
  expect faults("{two_blocks}; write 1 0 16; write 2 15 1; free 1; write 1 99 0; free 2") == []
}

test "a write past either end is blamed on its own block, wherever it lands" {
  expect faults("{two_blocks}; write 1 9 8") == ["3 overrun of a in red_zone(0)"]
  expect faults("{two_blocks}; write 2 -1 2") == ["3 underrun of b in red_zone(1)"]
  expect faults("{two_blocks}; write 1 47 1") == ["3 overrun of a in red_zone(1)"]
  expect faults("{two_blocks}; free 2; write 1 48 1") == ["4 overrun of a in quarantined(1)"]
  expect faults("{two_blocks}; write 1 48 1") == ["3 overrun of a in live(1)"]
  expect faults("{two_blocks}; write 1 4000 1") == ["3 overrun of a in outside"]
}

test "a stale write is blamed on the freed block, even after reuse" {
  expect faults("alloc 1 16 a; free 1; alloc 2 16 b; write 1 0 4")
    == ["4 stale write of a in quarantined(0)"]
  expect faults("alloc 1 16 a; free 1; write 1 0 4", 0) == ["3 stale write of a in released(0)"]
  expect faults("alloc 1 16 a; free 1; alloc 2 4 b; write 1 0 4; write 1 4 4", 0)
    == ["4 stale write of a in live(1)", "5 stale write of a in red_zone(1)"]
}

test "a second free doesn't free the slot's new block" {
  expect faults("alloc 1 16 a; free 1; alloc 2 16 b; free 1; write 2 0 16", 0)
    == ["4 double free of a"]
}

test "an id that's allocated again names the new block" {
  expect faults("alloc 1 8 a; free 1; alloc 1 4 b; write 1 0 4; write 1 4 4")
    == ["5 overrun of b in red_zone(1)"]
}

test "an event that makes no sense is refused" {
  expect faults(each("free 3", "write 3 0 1")) fails Problem.never_allocated
  expect faults("alloc 1 8 a; alloc 1 8 a") fails Problem.still_live(1)
  expect faults("alloc 1 0x100000 a") fails Problem.heap_full
  expect faults("alloc 1 0xffffffffffffffff a") fails Problem.heap_full
}

test "an id that's in use is the reason to stop, even if no heap could hold the new block" {
  too_large = "alloc 1 0xffffffffffffffff a"
  expect faults("alloc 1 8 a; {too_large}; free 1") fails Problem.still_live(1)
  expect faults("alloc 1 8 a; free 1; {too_large}") fails Problem.heap_full
}

// The model has no heap. It keeps the set of offsets that each id may write.
type FewIds = u64 where it < 4
type Step = toggle(FewIds, size: u8, at_a: Bool) | free(FewIds) | write(FewIds, i8, u8)
data Known { site: Text, is_live: Bool, offsets: List<Int> }

test "it raises just the faults that a model does" (steps: List<Step>, budget: u8) {
  var text = "", all_expected = List<(Int, Text)>(), known = Map<BlockId, Known>()
  for step in steps {
    var expected: Text? = none
    event: Event = match step {
      :toggle(id, size, at_a) => if edit known.get(id) is some(block) and block.is_live {
        block.is_live = false
        :free(id)
      } else {
        site: Str = if at_a { "a" } else { "b" }
        known[id] = Known { site, is_live: true, offsets: List.filled_by(size, i => i) }
        :alloc(id, u64(size), site)
      }
      :free(id) => {
        edit block = known.get(id) else continue
        if not block.is_live { expected = block.site }
        block.is_live = false
        :free(id)
      }
      :write(id, offset, length) => {
        block = known.get(id) else continue
        touched = List.filled_by(length, i => offset + i)
        if touched.any(at => not block.is_live or not block.offsets.has(at)) {
          expected = block.site
        }

        :write(id, offset, u64(length))
      }
    }

    event.add_to(edit text)
    text.push('\n')
    if expected is some(site) { all_expected.push((text.count("\n"), site)) }
  }

  found = stages.faults_in([text], small_heap(budget))
  expect found.map(((fault, site)) => (Int(fault.line), site)) == all_expected
}
