// Finds the few robots that a route has to be compared with, out of all those on the floor.
import shared_state { Table, Visitor }
import ./conflict { Margin }
import ./route { Cell, Route, Stay, covers }
import ./wire { RobotId }

// `span` runs from the robot's first arrival in a cell to its last departure, so a cell's row has
// one entry for each robot however often it comes back.
data Entry { robot: RobotId, span: Stay }

pub type CellIndex { cells: Table<Cell, List<Entry>> = Table() }

spec fn CellIndex.row(self, cell: Cell) -> [Entry] { @cells.get(cell) else [] }

// A search that comes near `stay` finds the robot.
pub spec fn CellIndex.has_stay(self, robot: RobotId, stay: Stay) -> Bool {
  any entry in @row(stay.cell) { entry.robot == robot and covers(entry.span, stay) }
}

pub spec fn CellIndex.mentions(self, robot: RobotId, cell: Cell) -> Bool {
  any entry in @row(cell) { entry.robot == robot }
}

// The two indexes say the same of this robot.
pub spec fn agree_on(a: CellIndex, b: CellIndex, robot: RobotId) -> Bool {
  (every stay: Stay { a.has_stay(robot, stay) == b.has_stay(robot, stay) })
    and every cell: Cell { a.mentions(robot, cell) == b.mentions(robot, cell) }
}

pub fn CellIndex.new() -> CellIndex {
  claim every robot: RobotId {
    every cell: Cell { not result.mentions(robot, cell) }
  }

  CellIndex {}
}

pub fn CellIndex.visit_tables(edit self, edit visitor: Visitor) {
  claim every robot: RobotId { agree_on(self, old self, robot) }

  @cells.visit(edit visitor)
}

pub fn CellIndex.add(edit self, robot: RobotId, route: Route) {
  claim every stay in route.stays { @has_stay(robot, stay) }
  claim every cell: Cell {
    if @mentions(robot, cell) { (old self).mentions(robot, cell) or route.passes(cell) }
  }

  claim every other: RobotId { other == robot or agree_on(self, old self, other) }

  spans = route.spans()
  for i, span in spans {
    invariant every done in spans[..i] { @row(done.cell).has(Entry { robot, span: done }) }
    invariant every cell: Cell {
      every entry in (old self).row(cell) { @row(cell).has(entry) }
    }

    invariant every cell: Cell {
      every entry in @row(cell) {
        (old self).row(cell).has(entry) or (entry.robot == robot and route.passes(cell))
      }
    }

    @cells.get_or_insert(span.cell, []).push(Entry { robot, span })
  }
}

// `route` is the one that the robot was added with.
pub fn CellIndex.remove(edit self, robot: RobotId, route: Route) {
  claim every cell: Cell {
    if @mentions(robot, cell) { (old self).mentions(robot, cell) and not route.passes(cell) }
  }

  claim every other: RobotId { other == robot or agree_on(self, old self, other) }

  spans = route.spans()
  for i, span in spans {
    invariant every done in spans[..i] { not @mentions(robot, done.cell) }
    invariant every cell: Cell {
      every entry in (old self).row(cell) { entry.robot == robot or @row(cell).has(entry) }
    }

    invariant every cell: Cell {
      every entry in @row(cell) { (old self).row(cell).has(entry) }
    }

    edit entries = @cells.at_to_edit(span.cell)
    entries.retain(entry => entry.robot != robot)
    if entries.is_empty() { @cells.remove(span.cell) }
  }
}

// Has every robot that conflicts with `route`, and may have some that don't.
pub fn CellIndex.robots_near(self, route: Route, gap: Margin) -> Set<RobotId> {
  claim every robot: RobotId {
    every stay: Stay {
      if @has_stay(robot, stay) and conflict.is_near_route(stay, route, gap) { result.has(robot) }
    }
  }

  var robots = Set<RobotId>()
  spans = route.spans()
  for i, span in spans {
    entries = @cells.get(span.cell) else continue
    for k, entry in entries {
      invariant every done in spans[..i] { has_all_near(robots, @row(done.cell), done, gap) }
      invariant has_all_near(robots, entries[..k], span, gap)

      if conflict.are_close(span, entry.span, gap) { robots.add(entry.robot) }
    }
  }

  robots
}

spec fn has_all_near(robots: Set<RobotId>, entries: [Entry], span: Stay, gap: Int) -> Bool {
  every entry in entries {
    if conflict.near(span, entry.span, gap) { robots.has(entry.robot) }
  }
}
