// When other robots and obstacles take the cells of a route.
import ./conflict { Gap }
import ./floor { Floor }
import ./route { Cell, Route, Stay, Time, last_time }
import ./timeline { Period, Timeline }
import ./wire { RobotId }

// Has all that robot `me` could meet on `route`, if it ran at most this late. Each period takes in
// the gap on both sides.
pub fn along(floor: Floor, me: RobotId, route: Route, late: Time, gap: Gap) -> Map<Cell, Timeline> {
  var taken = Map.of(route.stays, stay => (stay.cell, List<Period>()))
  for other in floor.robots_near(route, gap + late) {
    if other == me { continue }
    theirs = floor.route_of(other)
    for stay in theirs.value.stays {
      if edit taken.get(stay.cell) is some(periods) { periods.push(period_of(stay, gap)) }
    }
  }

  var timelines = Map<Cell, Timeline>()
  for cell, periods in take taken { timelines[cell] = Timeline(periods) }

  timelines
}

fn period_of(stay: Stay, gap: Gap) -> Period {
  Period { from: stay.from - gap, until: (stay.until else last_time) + gap }
}
