// Makes up the memory trace of a lift controller. It knows nothing of the checking heap.
import random
import ./trace { BlockId, Event }

// What the controller allocates. `share` is its part of the traffic, and about half of `max_live`
// blocks are live at a time.
table Use        | site: Str        | min_size: Int | max_size: Int | max_live: Int | share: Int {
  floor_table    | "config.c:28"    | 480           | 480           | 1             | 1
  hall_call      | "dispatch.c:112" | 24            | 24            | 120           | 6
  car_call       | "dispatch.c:187" | 20            | 20            | 240           | 6
  door_cycle     | "door.c:41"      | 36            | 36            | 12            | 5
  motion_profile | "motion.c:230"   | 200           | 4000          | 12            | 3
  load_sample    | "weigh.c:64"     | 6             | 6             | 600           | 8
  can_frame      | "can.c:95"       | 9             | 72            | 128           | 16
  display_text   | "display.c:53"   | 3             | 40            | 60            | 4
  log_entry      | "eventlog.c:77"  | 30            | 300           | 20_000        | 7
}

// Each use appears here as often as its share.
const lottery: List<Use> = Use.all.flat_map(use => List.filled(use.share, use))

const write_percent = 60

type Block { id: BlockId, size: Int, use: Use }
type Pool { live: List<Block> = [], first_freed: Block? = none, last_freed: Block? = none }

type Controller { rng: random.Rng, pools: List<Pool>, last_id: BlockId = 0 }

// Bugs are planted in this order, over and over. A leap and a late write are the two that may
// escape a shadow map.
type Bug = overrun | stale_write | underrun | double_free | leap | late_write

// The first event is an allocation, so it can't be a bug.
pub data Plan { events: Size, bugs: Size = 0, seed: Int } where bugs == 0 or bugs < events

// Passes the trace to `add`, a piece at a time. The same plan always gives the same trace. Each
// bug is one event, and its line ends with a comment that names the site to blame.
pub fn generate<E>(plan: Plan, add: fn([u8]) fails E) fails E {
  var controller = Controller { rng: random.new(plan.seed), pools: Use.all.map(_ => Pool {}) }
  var out = "", planted = 0
  for index in 0..plan.events {
    if index == 0 {
      controller.allocate(:floor_table).add_to(edit out)
    } else if controller.rng.below(plan.events - index) < plan.bugs - planted {
      // These odds spread the bugs evenly, and reach 1 if every remaining event has to be a bug.
      controller.plant(Bug.all[planted % Bug.all.size], edit out)
      planted += 1
    } else {
      controller.work().add_to(edit out)
    }

    out.push('\n')
    if out.size >= 1 << 16 {
      add(out)
      out.clear()
    }
  }

  add(out)
}

// Returns a correct event. The floor table stays live throughout.
fn Controller.work(edit self) -> Event {
  use = lottery[@rng.below(lottery.size)]
  live = @pools[Int(use)].live.size
  if use is :floor_table or (live > 0 and @rng.below(100) < write_percent) { return @write(use) }
  if @rng.below(use.max_live) >= live { @allocate(use) } else { @free(use) }
}

fn Controller.allocate(edit self, use: Use) -> Event {
  @last_id += 1
  size = @rng.between(use.min_size, use.max_size)
  @pools[Int(use)].live.push(Block { id: @last_id, size, use })
  :alloc(@last_id, u64(size), use.site)
}

fn Controller.free(edit self, use: Use) -> Event {
  edit pool = @pools[Int(use)]
  block = pool.live.swap_remove(@rng.below(pool.live.size))
  if pool.first_freed is none { pool.first_freed = block }
  pool.last_freed = block
  :free(block.id)
}

fn Controller.write(edit self, use: Use) -> Event {
  live = @pools[Int(use)].live
  write_inside(edit @rng, live[@rng.below(live.size)])
}

// Fills the whole block, or sets one field of it.
fn write_inside(edit rng: random.Rng, block: Block) -> Event {
  length = if rng.below(4) == 0 { block.size } else { min(1 << rng.below(4), block.size) }
  :write(block.id, rng.between(0, block.size - length), u64(length))
}

// Appends a faulty event and its comment. Until a block has been freed, a bug that needs one
// becomes an overrun.
fn Controller.plant(edit self, bug: Bug, edit out: Text) {
  victims = @pools.filter_map(pool => pool.victim(bug))
  block = @rng.choice(victims) else return @plant(:overrun, edit out)
  misuse(edit @rng, bug, block).add_to(edit out)
  out.add(" # planted {bug.name} {block.use.site}")
}

fn Pool.victim(self, bug: Bug) -> Block? {
  match bug {
    :overrun | :underrun | :leap => @live.last()
    :stale_write | :double_free => @last_freed
    :late_write => @first_freed
  }
}

fn misuse(edit rng: random.Rng, bug: Bug, block: Block) -> Event {
  excess = rng.between(1, 8)
  match bug {
    :overrun => {
      offset = rng.between(0, block.size)
      :write(block.id, offset, u64(block.size - offset + excess))
    }
    :underrun => :write(block.id, -excess, u64(rng.between(1, 16)))
    :leap => :write(block.id, block.size + rng.between(64, 1024), u64(excess))
    :stale_write | :late_write => write_inside(edit rng, block)
    :double_free => :free(block.id)
  }
}
