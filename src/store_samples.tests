// Makes up traces for --addresses. Their blocks are crowded, so that they often touch and take each
// other's place, and their stores are mostly near an edge of a block or of the range.
import random
import ./addresses { AddressRange }
import ./authors { Author }

const top = u64.max_value()

pub table Layout | first: u64            | last: u64 {
  low            | 0                     | 0x7ff
  middle         | 0x2000_0000           | 0x2000_0fff
  across_63_bits | 0x7fff_ffff_ffff_fc00 | 0x8000_0000_0000_03ff
  high           | top - 0x7ff           | top
  everywhere     | 0                     | top
}

pub fn Layout.range(self) -> AddressRange { AddressRange { first: @first, last: @last } }

type Block { start: i128, size: Int }

fn Block.end(self) -> i128 { @start + max(@size, 1) }

type StoreAuthor {
  rng: random.Rng,
  layout: Layout,
  live: List<Block> = [],
  freed: List<Block> = [],
}

pub fn any_trace(seed: Int, layout: Layout, lines: Size) -> Text {
  var author = StoreAuthor { rng: random.new(seed), layout }
  author.write_trace(lines, stop_one_in: 2, cut_one_in: 4)
}

StoreAuthor is Author {
  fn below(edit self, n: Int) -> Int { @rng.below(n) }
  fn line(edit self) -> Text { @any_line() }
  fn stopper(edit self) -> Text { @any_stopper() }
}

fn StoreAuthor.any_line(edit self) -> Text {
  if @one_in(40) and not @live.any(block => block.start == 0) { return "free {@number(0)}" }

  roll = @rng.below(100)
  if roll < 25 { return @allocate() }
  if roll < 40 and not @live.is_empty() {
    block = @live.swap_remove(@rng.below(@live.size))
    @freed.push(block)
    return "free {@number(block.start)}"
  }

  block = @any_block() else return @store(@near_edge(), @length())
  if roll < 42 and not @live.any(other => other.start == block.start) {
    return "free {block.start}"
  }

  if roll < 50 {
    return "write {block.start} {@rng.between(-20, 60)} {@length()}"
  }

  if roll < 75 { return @store(@near_edge(), @length()) }

  offset = @rng.between(0, block.size)
  @store(block.start + offset, u64(@rng.between(0, block.size - offset + 1)))
}

fn StoreAuthor.allocate(edit self) -> Text {
  largest = @pick([2, 20, 20, 80, 300])
  block = Block { start: @near_edge(), size: @rng.below(largest) }
  if block.start < @layout.first
      or block.end() - 1 > @layout.last
      or @live.any(other => other.start < block.end() and block.start < other.end()) {
    return "# no room"
  }

  @live.push(block)
  "alloc {@number(block.start)} {block.size} {@pick(["a", "b", "c"])}"
}

// Most of these stop the replay.
fn StoreAuthor.any_stopper(edit self) -> Text {
  if @one_in(4) {
    return @pick(["store 1", "store 1 -1", "store 1 1 1", "free 777777", "read 1"])
  }

  "alloc {@near_edge()} {@pick([u64(0), 40, 400, 1 << 30, 1 << 40, top])} a"
}

fn StoreAuthor.store(edit self, address: i128, length: u64) -> Text {
  "store {@number(min(address, top))} {@number(length)}"
}

fn StoreAuthor.any_block(edit self) -> Block? {
  if @one_in(3) { @rng.choice(@freed) } else { @rng.choice(@live) }
}

fn StoreAuthor.near_edge(edit self) -> i128 {
  edge = if @any_block() is some(block) and not @one_in(6) {
    @pick([block.start, block.end() - 1])
  } else {
    @pick([i128(@layout.first), i128(@layout.last)])
  }

  // These are on either side of the red zones that the samples' settings have.
  far = @rng.below(400)
  step = @pick([0, 1, 1, 2, 3, 8, 16, 17, 32, 33, 80, 81, far, far])
  min(max(edge + step * @pick([-1, 1]), 0), top)
}

fn StoreAuthor.length(edit self) -> u64 {
  if @one_in(8) { return u64(@rng.below(500)) }
  if @one_in(30) { @pick([u64(1) << 32, top]) } else { @pick([u64(0), 1, 1, 2, 3, 4, 8, 17, 40]) }
}

fn StoreAuthor.number(edit self, n: i128) -> Text {
  if @one_in(3) { "{n}" } else { "0x{u64(n).hex(1)}" }
}
