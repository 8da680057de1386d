// Makes up the memory trace of a lift controller. It knows nothing of the checking heap.
import random
import ./trace { BlockId, Event }

// What the controller allocates. `share` is its part of the traffic, and about half of `max_live`
// blocks are live at a time.
table Use        | site: Str        | min_size: Int | max_size: Int | max_live: Int | share: Int {
  floor_table    | "config.c:28"    | 480           | 480           | 1             | 1
  hall_call      | "dispatch.c:112" | 24            | 24            | 120           | 6
  car_call       | "dispatch.c:187" | 20            | 20            | 240           | 6
  door_cycle     | "door.c:41"      | 36            | 36            | 12            | 5
  motion_profile | "motion.c:230"   | 200           | 4000          | 12            | 3
  load_sample    | "weigh.c:64"     | 6             | 6             | 600           | 8
  can_frame      | "can.c:95"       | 9             | 72            | 128           | 16
  display_text   | "display.c:53"   | 3             | 40            | 60            | 4
  log_entry      | "eventlog.c:77"  | 30            | 300           | 20_000        | 7
}

// Each use appears here as often as its share.
const lottery: List<Use> = Use.all.flat_map(use => List.filled(use.share, use))

const write_percent = 60

type Block { id: BlockId, size: Int, use: Use }
type Pool { live: List<Block> = [] }

type Controller { rng: random.Rng, pools: List<Pool>, last_id: BlockId = 0 }

pub data Plan { events: Size, seed: Int }

// Passes the trace to `add`, a piece at a time. The same plan always gives the same trace.
pub fn generate<E>(plan: Plan, add: fn([u8]) fails E) fails E {
  var controller = Controller { rng: random.new(plan.seed), pools: Use.all.map(_ => Pool {}) }
  var out = ""
  for index in 0..plan.events {
    event = if index == 0 { controller.allocate(:floor_table) } else { controller.work() }
    event.add_to(edit out)
    out.push('\n')
    if out.size >= 1 << 16 {
      add(out)
      out.clear()
    }
  }

  add(out)
}

// Returns a correct event. The floor table stays live throughout.
fn Controller.work(edit self) -> Event {
  use = lottery[@rng.below(lottery.size)]
  live = @pools[Int(use)].live.size
  if use is :floor_table or (live > 0 and @rng.below(100) < write_percent) { return @write(use) }
  if @rng.below(use.max_live) >= live { @allocate(use) } else { @free(use) }
}

fn Controller.allocate(edit self, use: Use) -> Event {
  @last_id += 1
  size = @rng.between(use.min_size, use.max_size)
  @pools[Int(use)].live.push(Block { id: @last_id, size, use })
  :alloc(@last_id, u64(size), use.site)
}

fn Controller.free(edit self, use: Use) -> Event {
  edit pool = @pools[Int(use)]
  block = pool.live.swap_remove(@rng.below(pool.live.size))
  :free(block.id)
}

fn Controller.write(edit self, use: Use) -> Event {
  live = @pools[Int(use)].live
  write_inside(edit @rng, live[@rng.below(live.size)])
}

// Fills the whole block, or sets one field of it.
fn write_inside(edit rng: random.Rng, block: Block) -> Event {
  length = if rng.below(4) == 0 { block.size } else { min(1 << rng.below(4), block.size) }
  :write(block.id, rng.between(0, block.size - length), u64(length))
}
