import ./helpers { drive }

const crossing = Cell { x: 1, y: 1 }

fn eastward() -> Route { drive(0, [(0, 1), (1, 1), (2, 1)]) }

fn floor_with(id: RobotId, route: Route) -> Floor {
  var floor = Floor()
  floor.set_route(id, route)
  floor
}

test "a robot takes a cell for the gap on each side of its stay, if waiting could bring me there" {
  floor = floor_with(2, drive(60_000, [(1, 0), (1, 1), (1, 2)]))
  timeline = along(floor, 1, eastward(), 58_500, 500)[crossing]
  expect timeline.free_from(60_499) == 0
  expect timeline.free_from(60_500) == 62_501
}

test "an obstacle takes its cells for ever" {
  floor = floor_with(2, drive(0, [(1, 0), (1, 1), (1, 2)]).obstacle_since(0))
  expect along(floor, 1, eastward(), 0, 0)[crossing].free_from(1000) > last_time
}

test "my own old route takes nothing" {
  expect along(floor_with(1, eastward()), 1, eastward(), 0, 500)[crossing].free_from(1000) == 0
}
