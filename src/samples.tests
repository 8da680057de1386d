// Makes up traces for tests, with all that the generator's lack: other kinds of id, odd spacing,
// extreme numbers, free(NULL), and lines that stop the replay.
import random
import ./authors { Author }
import ./heap { Settings }

pub type Ids = serial | serial_near_the_top | addresses | scattered | mixed

type Block { id: u64, size: Int }

type IdAuthor {
  rng: random.Rng,
  ids: Ids,
  live: List<Block> = [],
  freed: List<Block> = [],
  count: u64 = 0,
}

const sites: List<Text> = [
  "a", "b", "door.c:41", "door.c:42", "tür.c:9", "car#2", "lift/motor/ramp.c:7",
  "lift/cabin/ramp.c:7", "a/very/long/path/to/the/dispatcher/queue.c:1187",
]

const stoppers: List<Text> = [
  "write 1 0",
  "alloc 0x77 1 a b",
  "alloc 0x77 1 #",
  "free 0x1g",
  "read 1",
  "free 777777",
  "write 0 0 0",
  "write 777777 0 0",
  "write 777777 -1 1",
  "alloc 1 8 a",
  "alloc 0x20000000 8 a",
  "alloc 0x77 99999999 a",
  "alloc 0x77 0xffffffffffffffff a",
]

// Makes a trace from lines that are separated by semicolons.
pub fn trace_of(script: [u8]) -> List<u8> { concat([script.replace(";", "\n"), "\n"]) }

pub fn any_trace(seed: Int, ids: Ids, lines: Size) -> Text {
  var author = IdAuthor { rng: random.new(seed), ids }
  author.write_trace(lines, stop_one_in: 3, cut_one_in: 2)
}

pub fn any_settings(seed: Int) -> Settings {
  var author = IdAuthor { rng: random.new(seed), ids: :serial }
  Settings {
    limit: author.pick([20_000, 1 << 22, 1 << 22, 1 << 22]),
    red_zone: author.pick([16, 32, 80]),
    quarantine_budget: author.pick([0, 96, 300, 2000, 10_000, 1 << 20]),
  }
}

IdAuthor is Author {
  fn below(edit self, n: Int) -> Int { @rng.below(n) }
  fn line(edit self) -> Text { @any_line() }
  fn stopper(edit self) -> Text { @pick(stoppers) }
}

fn IdAuthor.any_line(edit self) -> Text {
  if @one_in(40) and not @live.any(block => block.id == 0) { return "free {@number(0)}" }

  roll = @rng.below(100)
  if @live.is_empty() or roll < 25 { return @allocate() }
  if roll < 47 {
    block = @live.swap_remove(@rng.below(@live.size))
    @freed.push(block)
    return "free{@gap()}{@id(block)}"
  }

  if roll < 53 and @rng.choice(@freed) is some(block) {
    return if roll < 49 { "free {@id(block)}" } else { @write(block) }
  }

  at = @rng.below(@live.size)
  @write(@live[at])
}

fn IdAuthor.allocate(edit self) -> Text {
  largest = @pick([20, 20, 20, 80, 300, 3000])
  block = Block { id: @next_id(), size: @rng.below(largest) }
  if @live.any(other => other.id == block.id) { return "# in use" }

  @freed.retain(other => other.id != block.id)
  @live.push(block)
  "alloc{@gap()}{@id(block)}{@gap()}{@number(block.size)}{@gap()}{@pick(sites)}"
}

fn IdAuthor.next_id(edit self) -> u64 {
  if @ids is :mixed and @one_in(4) { return u64(@rng.below(Int(@count) + 9)) }
  @count += 1
  match @ids {
    :serial | :mixed => @count
    :serial_near_the_top => @count -% 20
    :addresses => u64(0x2000_0000 + 16 * @rng.below(2 * @live.size + 2))
    :scattered => (@count *% 0x9e37_79b9_7f4a_7c15) >> @rng.below(50)
  }
}

fn IdAuthor.write(edit self, block: Block) -> Text {
  inside = @rng.between(0, block.size)
  var offset = @number(inside), length = @number(@rng.between(0, block.size - inside))
  if @one_in(15) { offset = "{@rng.between(-200, 400)}" }
  if @one_in(15) { length = "{@rng.below(100)}" }
  if @one_in(80) {
    offset = @pick(["-9223372036854775808", "0xffffffff", "4294967296", "-0"])
  }

  if @one_in(80) {
    length = @pick(["0xffffffffffffffff", "0xffffffff", "4294967296"])
  }

  "write{@gap()}{@id(block)}{@gap()}{offset}{@gap()}{length}"
}

fn IdAuthor.id(edit self, block: Block) -> Text {
  if (@ids is :addresses) == @one_in(10) { return "{block.id}" }
  if @one_in(5) { "0x{block.id.hex(16).upper_ascii()}" } else { "0x{block.id.hex(1)}" }
}

fn IdAuthor.number(edit self, n: Int) -> Text {
  if @one_in(20) { "0x{n.hex(1)}" } else { "{n}" }
}

fn IdAuthor.gap(edit self) -> Text {
  if @one_in(40) { @pick(["\t", "  ", " \r"]) } else { " " }
}
