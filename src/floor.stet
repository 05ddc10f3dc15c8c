// The route of each robot that's on the floor, whether it's connected or lost.
import shared_state { Table, Visitor }
import ./cell_index { CellIndex }
import ./conflict { Margin, come_close }
import ./notice { Notice }
import ./route { Cell, Route }
import ./wire { RobotId }

pub type Floor { routes: Table<RobotId, Frozen<Route>> = Table(), index: CellIndex = CellIndex() }
  // The index has all of each route, and nothing that's left over from an earlier one.
  claim every id: RobotId {
    every stay in route_in(@routes, id).value.stays { @index.has_stay(id, stay) }
  }

  claim every id: RobotId {
    every cell: Cell {
      if @index.mentions(id, cell) { route_in(@routes, id).value.passes(cell) }
    }
  }

  // A robot that's off the floor has no entry.
  claim every id: RobotId {
    @routes.has(id) == not route_in(@routes, id).value.stays.is_empty()
  }

fn route_in(routes: Table<RobotId, Frozen<Route>>, id: RobotId) -> Frozen<Route> {
  routes.get(id) else Frozen.of(Route.off_floor())
}

// Whether this is the robot's route. Any route with no stays is as good as another.
pub spec fn Floor.has_route(self, id: RobotId, route: Route) -> Bool {
  if route.stays.is_empty() {
    @route_of(id).value.stays.is_empty()
  } else {
    identical(@route_of(id).value, route)
  }
}

pub spec fn Floor.agrees_on(self, other: Floor, id: RobotId) -> Bool {
  identical(@route_of(id), other.route_of(id))
}

pub spec fn Floor.come_close(self, a: RobotId, b: RobotId, gap: Int) -> Bool {
  conflict.come_close(@route_of(a).value, @route_of(b).value, gap)
}

// No other robot or obstacle is in `cell` within the gap of any moment from `from` to `until`.
pub spec fn Floor.is_open(self, me: RobotId, cell: Cell, from: Int, until: Int, gap: Int) -> Bool {
  every other: RobotId {
    other == me or every stay in @route_of(other).value.stays {
      stay.cell != cell or until + gap < stay.from or (stay.until is some(end) and end + gap < from)
    }
  }
}

// The notice that robot `me` should hold about `other`.
pub spec fn Floor.due(self, me: RobotId, other: RobotId, gap: Int) -> Notice {
  if me == other { :clear } else { notice.due(@route_of(other).value, @route_of(me).value, gap) }
}

pub fn Floor.new() -> Floor {
  claim every id: RobotId { result.route_of(id).value.stays.is_empty() }

  Floor {}
}

pub fn Floor.visit_tables(edit self, edit visitor: Visitor) {
  claim every id: RobotId { @agrees_on(old self, id) }

  @routes.visit(edit visitor)
  @index.visit_tables(edit visitor)
}

pub fn Floor.has(self, id: RobotId) -> Bool { @routes.has(id) }

pub fn Floor.route_of(self, id: RobotId) -> Frozen<Route> { route_in(@routes, id) }

// Has every robot that conflicts with `route`, and may have some that don't.
pub fn Floor.robots_near(self, route: Route, gap: Margin) -> Set<RobotId> {
  claim every id: RobotId {
    if come_close(route, @route_of(id).value, gap) { result.has(id) }
  }

  @index.robots_near(route, gap)
}

pub fn Floor.set_route(edit self, id: RobotId, take route: Route) {
  claim @has_route(id, old route)
  claim every other: RobotId { other == id or @agrees_on(old self, other) }

  before = @route_of(id)
  @index.remove(id, before.value)
  @index.add(id, route)
  if route.stays.is_empty() { @routes.remove(id) } else { @routes.put(id, Frozen.of(route)) }
}
