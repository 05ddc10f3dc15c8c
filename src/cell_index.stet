// Finds the few robots that a route has to be compared with, out of all those on the floor.
import shared_state { Table, Visitor }
import ./conflict { Gap }
import ./route { Cell, Route, Stay }
import ./wire { RobotId }

// `span` runs from the robot's first arrival in a cell to its last departure, so a cell's row has
// one entry for each robot however often it comes back.
data Entry { robot: RobotId, span: Stay }

pub type CellIndex { cells: Table<Cell, List<Entry>> = Table() }

pub fn CellIndex.new() -> CellIndex { CellIndex {} }

pub fn CellIndex.visit_tables(edit self, edit visitor: Visitor) { @cells.visit(edit visitor) }

pub fn CellIndex.add(edit self, robot: RobotId, route: Route) {
  for span in route.spans() {
    @cells.get_or_insert(span.cell, []).push(Entry { robot, span })
  }
}

// `route` is the one that the robot was added with.
pub fn CellIndex.remove(edit self, robot: RobotId, route: Route) {
  for span in route.spans() {
    edit entries = @cells.at_to_edit(span.cell)
    entries.retain(entry => entry.robot != robot)
    if entries.is_empty() { @cells.remove(span.cell) }
  }
}

// Has every robot that conflicts with `route`, and may have some that don't.
pub fn CellIndex.robots_near(self, route: Route, gap: Gap) -> Set<RobotId> {
  var robots = Set<RobotId>()
  for span in route.spans() {
    entries = @cells.get(span.cell) else continue
    for entry in entries {
      if conflict.are_close(span, entry.span, gap) { robots.add(entry.robot) }
    }
  }

  robots
}
