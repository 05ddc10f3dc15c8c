import ./route { Cell, Plan, Route, Stay, Step, Time }

pub fn step(x: u16, y: u16, at: Time) -> Step { Step { cell: Cell { x, y }, at } }

pub fn stay(x: u16, y: u16, from: Time, until: Time?) -> Stay {
  Stay { cell: Cell { x, y }, from, until }
}

// A route that begins at `start`, and takes a second for each cell.
pub fn drive(start: Time, cells: [(u16, u16)]) -> Route {
  steps = List.filled_by(cells.size, i => step(cells[i].0, cells[i].1, start + 1000 * i))
  Route.planned(Plan(steps), start)
}
