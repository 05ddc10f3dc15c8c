// Compares the search with a model that tries every timetable, on a floor of 3 by 2 cells.
import ./helpers { step }
import ./route { Stay }

type Small = Int where 0 <= it <= 2
type Tick = Int where 0 <= it <= 12
type Move = north_or_south | east | west | wait

data Trip { x: Small, start: Tick, moves: [(Move, Small); 5], size: Small }
data Other { trip: Trip, is_lost: Bool }

fn Trip.plan(self) -> Plan {
  var x: Int = @x, y = 0, at: Int = @start
  var steps = List<Step>()
  for (move, pause) in @moves[..2 * @size + 1] {
    steps.push(step(u16(x), u16(y), at))
    at += 1 + pause
    match move {
      :north_or_south => y = 1 - y
      :west => x = max(x - 1, 0)
      :east => x = min(x + 1, 2)
      :wait => {}
    }
  }

  Plan(steps)
}

fn meets(theirs: Stay, cell: Cell, from: Int, until: Int?, gap: Int) -> Bool {
  theirs.cell == cell
    and from - (theirs.until else from) <= gap
    and theirs.from - (until else theirs.from) <= gap
}

// Returns the first cell that no timetable gets through, or else each cell's earliest time in any.
fn model(others: [Stay], steps: [Step], wait: Int, now: Int, gap: Int) -> (Cell?, List<Int>) {
  var timetables: List<List<Int>> = [[steps[0].at]]
  for i, planned in steps {
    var longer = List<List<Int>>()
    var can_stay = false
    for times in timetables {
      from = if i == 0 { min(now, times[0]) } else { times[i] }
      next = steps.get(i + 1) else {
        if not others.any(stay => meets(stay, planned.cell, from, none, gap)) {
          can_stay = true
          longer.push(times)
        }

        continue
      }

      soonest = max(now, times[i] + next.at - planned.at)
      for until in soonest..=max(soonest, next.at + wait) {
        if others.any(stay => meets(stay, planned.cell, from, until, gap)) { continue }
        can_stay = true
        if until <= next.at + wait { longer.push(times + [until]) }
      }
    }

    if not can_stay { return (planned.cell, []) }
    timetables = longer
  }

  (none, List.filled_by(steps.size, i => timetables.map(times => times[i]).sorted()[0]))
}

fn compare_with_model(floor: Floor, plan: Plan, wait: Wait, now: Time, gap: Gap) {
  others = [1, 2, 3, 4].flat_map(id => copy floor.route_of(u32(id)).value.stays)
  (blocked, times) = model(others, plan.steps, wait, now, gap)
  match earliest(floor, 0, plan, wait, now, gap) {
    :blocked(cell) => expect blocked == cell
    :booked(timetable) => {
      expect timetable.steps.map(each_step => Int(each_step.at)) == times
      expect timetable.steps.map(each_step => each_step.cell)
        == plan.steps.map(each_step => each_step.cell)
    }
  }
}

test "a booking gets the model's answer, among any robots and obstacles" (
  trip: Trip,
  others: [Other?; 3],
  wait: Tick,
  now: Tick,
  gap: Small,
) {
  var floor = Floor()
  for id, other in others {
    found = other else continue
    route = Route.planned(found.trip.plan(), found.trip.start)
    floor.set_route(u32(id), if found.is_lost { route.obstacle_since(now) } else { route })
  }

  compare_with_model(floor, trip.plan(), wait, now, gap)
}

// The robots above soon park in the way. These only cross, so most bookings have to wait for them.
test "a booking gets the model's answer, along an aisle that others cross" (
  pauses: [Small; 4],
  crossings: [(Small, Tick, Small); 4],
  start: Small,
  now: Small,
  gap: Small,
) {
  var floor = Floor()
  for i, (x, at, pause) in crossings {
    column = u16(1 + x)
    steps = [step(column, 0, 0), step(column, 1, 2 + at), step(column, 2, 3 + at + pause)]
    floor.set_route(u32(1 + i), Route.planned(Plan(steps), 0))
  }

  plan = Plan(List.filled_by(5, x => step(u16(x), 1, start + x + pauses[..x].sum())))
  for wait in [0, 3, 7, 14] { compare_with_model(floor, plan, wait, 2 * now, gap) }
}

test "a booking can't be put off past the last time that a plan can have" {
  var floor = Floor()
  crossing = Plan([step(1, 0, last_time - 9), step(1, 1, last_time - 8), step(1, 2, last_time - 2)])
  floor.set_route(1, Route.planned(crossing, 0))
  plan = Plan([step(0, 1, last_time - 9), step(1, 1, last_time - 8), step(2, 1, last_time - 7)])
  expect earliest(floor, 0, plan, 3_600_000, 0, 0) is :booked(timetable)
    and timetable.steps[2].at == last_time
  expect earliest(floor, 0, plan, 3_600_000, 0, 1) is :blocked(Cell { x: 2, y: 1 })
}

test "the first cell has to be clear until now, even if the next can't be reached in time" {
  var floor = Floor()
  floor.set_route(1, Route.planned(Plan([step(1, 0, 4)]), 4))
  plan = Plan([step(1, 0, 0), step(0, 0, 1)])
  expect earliest(floor, 0, plan, 0, 2, 2) is :blocked(Cell { x: 1, y: 0 })
  expect earliest(floor, 0, plan, 0, 2, 1) is :blocked(Cell { x: 0, y: 0 })
}
