// Runs the largest crowds on the built broker, with the default timeout and a limit of 1 GB. That
// takes a few minutes. PROGRAM is the broker's path, and PORT is a free port.
import random
import /test/broker { with_broker }
import /test/crowd

const width = 100

// 1,000 steps between random cells whose x is a multiple of 4. The robot changes x along the first,
// the middle or the last row, whichever makes the shortest trip.
fn warehouse_plan(seed: Int, start: Int) -> Text {
  var rng = random.new(u64(seed)), cells = List<(Int, Int)>()
  var x = 4 * rng.below(width / 4), y = rng.below(width)
  while cells.size < 1000 {
    (to_x, to_y) = (4 * rng.below(width / 4), rng.below(width))
    row = [0, width / 2, width - 1].sorted_by(it => (y - it).abs() + (to_y - it).abs())[0]
    for (next_x, next_y) in [(x, if to_x == x { y } else { row }), (to_x, to_y)] {
      while x != next_x or y != next_y {
        cells.push((x, y))
        if x != next_x { x += (next_x - x).sign() } else { y += (next_y - y).sign() }
      }
    }
  }

  "plan {List.filled_by(1000, i => "{cells[i].0},{cells[i].1}@{start + 1000 * i}").join(" ")}\n"
}

fn main() {
  start = Clock.now().ms() + 3_600_000
  with_broker("1G", timeout: 10s, broker => crowd.replan_together(broker.port, 500, rounds: 1))
  with_broker("1G", timeout: 2s, broker => crowd.replan_together(broker.port, 220, rounds: 3))
  with_broker("1G", timeout: 10s, broker => {
    in_aisle = List.filled(300, crowd.aisle(start))
    cut_off = crowd.resume_together(broker.port, in_aisle, delay: 0s, settle: 12s)
    if cut_off > 0 { panic("a robot was cut off as its aisle resumed") }
  })

  // Memory is likelier to run short if the robots are slow to start reading.
  plans = List.filled_by(1000, id => warehouse_plan(id, start))
  for delay in [0s, 9s] {
    with_broker("1G", timeout: 10s, broker => {
      cut_off = crowd.resume_together(broker.port, plans, delay, settle: 30s)
      Console.print("of 1000 that resumed and read after {delay}, {cut_off} were cut off")
    })
  }
}
