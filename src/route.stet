// Where a robot will be, and when.
import ./positions { index_of, is_index_of, is_rising }

const max_steps = 1000

// Milliseconds since 1970, up to the year 2286.
pub type Time = Int where 0 <= it < 10_000_000_000_000
pub const last_time: Time = 9_999_999_999_999

// How late a booking may run, in milliseconds.
pub type Wait = Int where 0 <= it <= 3_600_000

pub data Cell { x: u16, y: u16 }

// The robot enters `cell` at this time.
pub data Step { cell: Cell, at: Time }

// The robot holds `cell` up to, but not at, `until`. If that's none, it isn't known to leave.
pub data Stay { cell: Cell, from: Time, until: Time? }

pub type PlanError = no_steps | too_many_steps | time_not_rising | cells_not_adjacent

pub type Plan { pub readonly steps: List<Step> }
  claim @steps.size > 0
  claim every i in 1..@steps.size { @steps[i - 1].at < @steps[i].at }
  claim every i in 1..@steps.size { distance(@steps[i - 1].cell, @steps[i].cell) == 1 }

spec fn distance(a: Cell, b: Cell) -> Int {
  max(a.x, b.x) - min(a.x, b.x) + max(a.y, b.y) - min(a.y, b.y)
}

pub spec fn is_drivable(steps: [Step]) -> Bool {
  every i in 1..steps.size {
    steps[i - 1].at < steps[i].at and distance(steps[i - 1].cell, steps[i].cell) <= 1
  }
}

pub spec fn without_waits(steps: [Step]) -> [Step] {
  if steps.size <= 1 { return steps }
  last = steps.size - 1
  without_waits(steps[..last])
    + if steps[last].cell == steps[last - 1].cell { [] } else { [steps[last]] }
}

// Move `k` has the cell of step `i`, and all of its time.
spec fn move_covers(moves: [Step], k: Int, steps: [Step], i: Int) -> Bool {
  0 <= k < moves.size
    and 0 <= i < steps.size
    and moves[k].cell == steps[i].cell
    and moves[k].at <= steps[i].at
    and if k + 1 < moves.size { i + 1 < steps.size and steps[i + 1].at <= moves[k + 1].at }
}

// A plan that jumped, or cut a corner, would cross cells where no conflict is looked for.
fn can_reach(from: Cell, to: Cell) -> Bool {
  (Int(from.x) - Int(to.x)).abs() + (Int(from.y) - Int(to.y)).abs() <= 1
}

// A step that repeats a cell is a wait, and is left out, so each of the plan's steps is a move.
pub fn Plan.new(steps: [Step]) -> Plan fails PlanError {
  claim succeeds == (1 <= steps.size <= 1000 and is_drivable(steps))
  claim if succeeds { result.steps == without_waits(steps) }

  // No cell that the robot said it would be in is lost, and nor is any of its time there.
  claim if succeeds {
    every i in 0..steps.size {
      any k in 0..result.steps.size { move_covers(result.steps, k, steps, i) }
    }
  }

  first = steps.first() else fail PlanError.no_steps
  if steps.size > max_steps { fail PlanError.too_many_steps }

  var moves: List<Step> = [first]
  for i in 1..steps.size {
    invariant moves.size > 0 and moves[moves.size - 1].at <= steps[i - 1].at
    invariant moves[moves.size - 1].cell == steps[i - 1].cell
    invariant is_drivable(steps[..i])
    invariant every done in 0..i {
      any k in 0..moves.size { move_covers(moves, k, steps, done) }
    }

    if steps[i].at <= steps[i - 1].at { fail PlanError.time_not_rising }
    if not can_reach(steps[i - 1].cell, steps[i].cell) { fail PlanError.cells_not_adjacent }
    if steps[i].cell != steps[i - 1].cell { moves.push(steps[i]) }
  }

  Plan { steps: moves }
}

// The same moves at other times.
pub fn Plan.retimed(self, times: [Int]) -> Plan {
  proved require times.size == @steps.size and every time in times { 0 <= time <= last_time }
  proved require every i in 1..times.size { times[i - 1] < times[i] }
  claim result.steps.size == @steps.size
  claim every i, step in result.steps { step.cell == @steps[i].cell and step.at == times[i] }

  Plan { steps: List.filled_by(@steps.size, i => Step { cell: @steps[i].cell, at: times[i] }) }
}

// `visits` has the positions in `stays` of each cell, and `departures` those of each cell and the
// one after it. So comparing two routes takes one pass, however often they come back to a cell.
pub type Route {
  pub readonly stays: List<Stay>,
  pub readonly is_obstacle: Bool = false,
  visits: Map<Cell, List<Int>>,
  departures: Map<(Cell, Cell), List<Int>>,
}
  claim is_index_of(@visits, cells_of(@stays))
  claim is_index_of(@departures, moves_of(@stays))
  claim is_in_time_order(@stays)

  // A robot is always somewhere, and an obstacle never moves on.
  claim every i, stay in @stays {
    stay.until == if @is_obstacle { none } else { @stays.get(i + 1)?.from }
  }

pub spec fn is_in_time_order(stays: [Stay]) -> Bool {
  every j in 0..stays.size {
    every i in 0..j { stays[i].from < stays[j].from }
  }
}

fn cells_of(stays: [Stay]) -> List<Cell> { stays.map(stay => stay.cell) }

fn moves_of(stays: [Stay]) -> List<(Cell, Cell)> {
  List.filled_by(max(stays.size - 1, 0), i => (stays[i].cell, stays[i + 1].cell))
}

pub fn Route.visits_to(self, cell: Cell) -> [Int] {
  claim is_rising(result)
  claim every i, stay in @stays {
    if stay.cell == cell { result.has(i) }
  }

  claim every i in result { 0 <= i < @stays.size and @stays[i].cell == cell }

  @visits.get(cell) else []
}

// The positions of the stays in `from` that are followed by one in `to`.
pub fn Route.moves_between(self, from: Cell, to: Cell) -> [Int] {
  claim is_rising(result)
  claim every i in 0..@stays.size - 1 {
    if @stays[i].cell == from and @stays[i + 1].cell == to { result.has(i) }
  }

  claim every i in result {
    0 <= i < @stays.size - 1 and @stays[i].cell == from and @stays[i + 1].cell == to
  }

  @departures.get((from, to)) else []
}

// `span` is in the cell of `stay`, for all of its time.
pub spec fn covers(span: Stay, stay: Stay) -> Bool {
  span.cell == stay.cell
    and span.from <= stay.from
    and if span.until is some(end) { stay.until is some(until) and until <= end }
}

pub spec fn Route.passes(self, cell: Cell) -> Bool {
  any stay in @stays { stay.cell == cell }
}

// One stay for each of the route's cells, from the first arrival there to the last departure.
pub fn Route.spans(self) -> List<Stay> {
  claim every stay in @stays {
    any span in result { covers(span, stay) }
  }

  claim every span in result { @passes(span.cell) }

  @visits.map((cell, found) => Stay {
    cell,
    from: @stays[found[0]].from,
    until: @stays[found[found.size - 1]].until,
  })
}

// A robot never vanishes: it waits in its plan's first cell from `now`, and parks in the last.
pub fn Route.planned(plan: Plan, now: Time) -> Route {
  claim not result.is_obstacle and result.stays.size == plan.steps.size
  claim every i, stay in result.stays {
    stay.cell == plan.steps[i].cell
      and stay.from == (if i == 0 { min(now, plan.steps[0].at) } else { plan.steps[i].at })
      and stay.until == plan.steps.get(i + 1)?.at
  }

  stays = List.filled_by(plan.steps.size, i => {
    step = plan.steps[i]
    from = if i == 0 { min(now, step.at) } else { step.at }
    Stay { cell: step.cell, from, until: plan.steps.get(i + 1)?.at }
  })

  Route { visits: index_of(cells_of(stays)), departures: index_of(moves_of(stays)), stays }
}

// Whether the robot has made its last move, which was into `cell`.
pub fn Route.is_parked_in(self, cell: Cell, now: Time) -> Bool {
  last = @stays.last() else return false
  not @is_obstacle and last.cell == cell and last.from <= now
}

// The route of a robot that's in nobody's way.
pub fn Route.off_floor() -> Route { Route { stays: [], visits: Map(), departures: Map() } }

// Where a lost robot might be, if it had kept to its route until `since`. It may have driven on
// and stopped anywhere, so it holds each remaining cell from its planned arrival, with no end.
pub fn Route.obstacle_since(self, since: Int) -> Route {
  claim result.is_obstacle and result.stays.is_empty() == @stays.is_empty()
  claim every stay in @stays {
    if stay.lasts_until(since) { result.stays.has(Stay { ..stay, until: none }) }
  }

  claim every blocked in result.stays {
    any stay in @stays {
      stay.lasts_until(since) and blocked == Stay { ..stay, until: none }
    }
  }

  stays = @stays.filter(stay => stay.lasts_until(since)).map(stay => Stay { ..stay, until: none })
  Route {
    is_obstacle: true,
    visits: index_of(cells_of(stays)),
    departures: index_of(moves_of(stays)),
    stays,
  }
}

fn Stay.lasts_until(self, moment: Int) -> Bool {
  until = @until else return true
  moment <= until
}
