import ./helpers { step }

type Heading = north | south | east | west

fn Cell.toward(self, heading: Heading) -> Cell {
  match heading {
    :north => Cell { ..self, y: @y.saturating_sub(1) }
    :south => Cell { ..self, y: @y.saturating_add(1) }
    :west => Cell { ..self, x: @x.saturating_sub(1) }
    :east => Cell { ..self, x: @x.saturating_add(1) }
  }
}

test "a plan's line gives the plan of its steps, anywhere on the grid" (
  start: Cell,
  at: u32,
  moves: List<(Heading, u16)>,
) {
  var steps: List<Step> = [Step { cell: start, at }]
  for (heading, pause) in moves.first_items(999) {
    last = steps[steps.size - 1]
    steps.push(Step { cell: last.cell.toward(heading), at: last.at + 1 + pause })
  }

  words = steps.map(sent => "{sent.cell.x},{sent.cell.y}@{sent.at}")
  expect parse_command("plan {words.join(" ")}") is :plan(plan) and plan.steps == Plan(steps).steps
}

test "a greeting gives its id" (id: RobotId) {
  expect parse_command("hello {id}") is :hello(greeted) and greeted == id
  expect parse_command("resume {id}") is :resume(resumed) and resumed == id
}

test "extra spaces and leading zeros don't change a plan" {
  expect parse_command(" plan  007,08@09\t7,9@010 ") is :plan(plan)
    and plan.steps == [step(7, 8, 9), step(7, 9, 10)]
}

test "a booking's line gives its wait" (wait: Wait) {
  expect parse_command("book {wait} 7,8@9") is :book(parsed, plan)
    and parsed == wait
    and plan.steps == [step(7, 8, 9)]
}

test "a booking's wait is checked before its steps" {
  wait = each("", "+1", "-0", "1.5", "1s", "3600001", "99999999999999999999999")
  expect parse_command("book {wait} nonsense") fails :bad_wait
}
