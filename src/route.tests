import ./helpers { stay, step }

test "a robot waits in its first cell, and parks in its last" {
  plan = Plan([step(0, 0, 500), step(1, 0, 600), step(1, 1, 700)])
  expect Route.planned(plan, 100).stays
    == [stay(0, 0, 100, 600), stay(1, 0, 600, 700), stay(1, 1, 700, none)]
  expect Route.planned(plan, 650).stays[0] == stay(0, 0, 500, 600)
}

test "a repeated cell is one long stay" {
  plan = Plan([step(0, 0, 0), step(0, 0, 10), step(0, 0, 20), step(0, 1, 30), step(0, 1, 40)])
  expect Route.planned(plan, 0).stays == [stay(0, 0, 0, 30), stay(0, 1, 30, none)]
}

test "a plan can't jump, cut a corner or wrap around the grid" {
  expect Plan([
    step(0, 0, 0),
    each(step(2, 0, 1), step(1, 1, 1), step(0, 65535, 1)),
  ]) fails :cells_not_adjacent
}

test "a plan's times have to rise, even while it waits" {
  expect Plan([step(0, 0, 5), step(each(0, 1), 0, each(4, 5))]) fails :time_not_rising
}

test "a plan has from 1 to 1,000 steps" {
  steps = List.filled_by(1001, i => step(u16(i), 0, i))
  expect Plan(steps[..0]) fails :no_steps
  expect Plan(steps[..1000]).steps.size == 1000
  expect Plan(steps) fails :too_many_steps
}
