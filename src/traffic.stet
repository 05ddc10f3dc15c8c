// When other robots and obstacles take the cells of a route.
import ./conflict { Gap }
import ./floor { Floor }
import ./route { Cell, Route, Stay, Time, last_time }
import ./timeline { Period, Timeline, avoids }
import ./wire { RobotId }

// Has all that robot `me` could meet on `route`, if it ran at most this late. Each period takes in
// the gap on both sides.
pub fn along(floor: Floor, me: RobotId, route: Route, late: Time, gap: Gap) -> Map<Cell, Timeline> {
  claim every mine in route.stays {
    result.get(mine.cell) is some(timeline)
      and is_true_of(timeline.periods, floor, me, mine, late, gap)
  }

  nearby = floor.robots_near(route, gap + late).keys()
  var taken = Map.of(route.stays, stay => (stay.cell, List<Period>()))
  for i, other in nearby {
    invariant every mine in route.stays { taken.has(mine.cell) }
    invariant has_only_stays_of_others(taken, floor, me, gap)
    invariant every done in nearby[..i] {
      done == me or has_stays(taken, floor.route_of(done).value.stays, gap)
    }

    if other == me { continue }
    theirs = floor.route_of(other)
    add_stays(edit taken, theirs.value.stays, gap)
  }

  prove every other: RobotId {
    if other != me and conflict.come_close(route, floor.route_of(other).value, gap + late) {
      has_stays(taken, floor.route_of(other).value.stays, gap)
    }
  }

  prove every mine in route.stays { is_true_of(taken[mine.cell], floor, me, mine, late, gap) } by {
    gathered_periods_are_true(taken, floor, me, route, mine, late, gap)
  }

  timelines_of(taken)
}

fn timelines_of(take taken: Map<Cell, List<Period>>) -> Map<Cell, Timeline> {
  claim every cell, periods in old taken {
    result.get(cell) is some(timeline) and timeline.stands_for(periods)
  }

  var timelines = Map<Cell, Timeline>()
  for cell, periods in take taken { timelines[cell] = Timeline(periods) }

  timelines
}

proof fn gathered_periods_are_true(
  taken: Map<Cell, List<Period>>,
  floor: Floor,
  me: RobotId,
  route: Route,
  mine: Stay,
  late: Time,
  gap: Gap,
) {
  require route.stays.has(mine), taken.has(mine.cell)
  require has_only_stays_of_others(taken, floor, me, gap)
  require every other: RobotId {
    if other != me and conflict.come_close(route, floor.route_of(other).value, gap + late) {
      has_stays(taken, floor.route_of(other).value.stays, gap)
    }
  }

  claim is_true_of(taken[mine.cell], floor, me, mine, late, gap)
}

// The periods leave free any time when the cell is open, and no other that `mine` could be late
// into.
pub spec fn is_true_of(
  periods: [Period],
  floor: Floor,
  me: RobotId,
  mine: Stay,
  late: Int,
  gap: Int,
) -> Bool {
  every from: Time {
    every until: Int {
      is_open = floor.is_open(me, mine.cell, from, until, gap)
      is_in_reach = mine.from <= from and if mine.until is some(end) { until <= end + late }
      if is_open or is_in_reach { avoids(periods, from, until) == is_open }
    }
  }
}

spec fn has_stays(taken: Map<Cell, List<Period>>, stays: [Stay], gap: Gap) -> Bool {
  every stay in stays {
    if taken.get(stay.cell) is some(periods) { periods.has(period_of(stay, gap)) }
  }
}

spec fn has_only_stays_of_others(
  taken: Map<Cell, List<Period>>,
  floor: Floor,
  me: RobotId,
  gap: Gap,
) -> Bool {
  every cell, periods in taken {
    every period in periods {
      any other: RobotId {
        other != me and is_among(period, cell, floor.route_of(other).value.stays, gap)
      }
    }
  }
}

spec fn is_among(period: Period, cell: Cell, stays: [Stay], gap: Gap) -> Bool {
  any stay in stays { stay.cell == cell and period == period_of(stay, gap) }
}

// Only adds to the cells that `taken` already has.
fn add_stays(edit taken: Map<Cell, List<Period>>, stays: [Stay], gap: Gap) {
  claim is_extended(old taken, taken, stays, gap)

  for i, stay in stays {
    invariant is_extended(old taken, taken, stays[..i], gap)

    if edit taken.get(stay.cell) is some(periods) { periods.push(period_of(stay, gap)) }
  }
}

spec fn is_extended(
  before: Map<Cell, List<Period>>,
  after: Map<Cell, List<Period>>,
  stays: [Stay],
  gap: Gap,
) -> Bool {
  has_stays(after, stays, gap) and every cell: Cell {
    was = before.get(cell) else []
    now = after.get(cell) else []
    before.has(cell) == after.has(cell)
      and (every period in was { now.has(period) })
      and every period in now { was.has(period) or is_among(period, cell, stays, gap) }
  }
}

fn period_of(stay: Stay, gap: Gap) -> Period {
  Period { from: stay.from - gap, until: (stay.until else last_time) + gap }
}
