// The protocol's text: the lines that robots send, and the lines that they're sent.
import ./booking { Answer }
import ./conflict { Kind }
import ./notice { Notice }
import ./route { Cell, Plan, Stay, Step, Time, Wait }

pub const max_line_size = 32 << 10

pub type RobotId = u32
pub type Command = hello(RobotId) | resume(RobotId) | plan(Plan) | book(Wait, Plan) | leave | ping

// What has become of a robot's plan.
pub table Standing | word: Str {
  kept             | "kept"
  obstacle         | "lost"
  no_plan          | "none"
}

// Why a command had no effect.
pub table Refusal    | reason: Str {
  bad_command        | "bad-command"
  hello_first        | "hello-first"
  already_greeted    | "already-greeted"
  id_in_use          | "id-in-use"
  too_many_robots    | "too-many-robots"
  bad_wait           | "bad-wait"
  bad_step           | "bad-step"
  no_steps           | "no-steps"
  too_many_steps     | "too-many-steps"
  time_not_rising    | "time-not-rising"
  cells_not_adjacent | "cells-not-adjacent"
  out_of_memory      | "out-of-memory"
  not_parked         | "not-parked"
}

// Why the broker is ending a connection.
pub table Goodbye | line: Str {
  replaced        | "bye replaced\n"
  silent          | "bye silent\n"
  too_far_behind  | "bye too-far-behind\n"
  line_too_long   | "bye line-too-long\n"
  full            | "bye full\n"
  shutting_down   | "bye shutting-down\n"
}

pub fn parse_command(line: [u8]) -> Command fails Refusal {
  text = line.utf8() else fail Refusal.bad_command
  words = text.words().list()
  match words {
    ["hello", id] => :hello(parse_id(id) else fail Refusal.bad_command)
    ["resume", id] => :resume(parse_id(id) else fail Refusal.bad_command)
    ["plan", ..] => :plan(parse_plan(words[1..]))
    ["book", ..] => {
      wait = parse_wait(words.get(1) else "") else fail Refusal.bad_wait
      :book(wait, parse_plan(words[2..]))
    }
    ["leave"] => :leave
    ["ping"] => :ping
    else => fail Refusal.bad_command
  }
}

fn parse_id(text: Str) -> RobotId? { u32.of(try text.parse_digits(10)) }

fn parse_wait(text: Str) -> Wait? { Wait.of(try text.parse_digits(10)) }

spec fn spells(words: [Str], steps: [Step]) -> Bool {
  words.size == steps.size and every i, step in steps { words[i] == step_text(step.cell, step.at) }
}

fn parse_plan(words: [Str]) -> Plan fails Refusal {
  claim every sent: List<Step> {
    if spells(words, sent) {
      succeeds == (1 <= sent.size <= 1000 and route.is_drivable(sent))
        and if succeeds { result.steps == route.without_waits(sent) }
    }
  }

  steps = words.map(word => parse_step(word) else fail Refusal.bad_step)
  Plan(steps) catch error {
    match error {
      :no_steps => fail Refusal.no_steps
      :too_many_steps => fail Refusal.too_many_steps
      :time_not_rising => fail Refusal.time_not_rising
      :cells_not_adjacent => fail Refusal.cells_not_adjacent
    }
  }
}

// Reads X,Y@TIME.
fn parse_step(word: Str) -> Step? {
  claim every step: Step {
    if word == step_text(step.cell, step.at) { result == step }
  }

  (place, at) = word.cut('@')
  (x, y) = place.cut(',')
  cell = Cell { x: try parse_coordinate(x), y: try parse_coordinate(try y) }
  Step { cell, at: try Time.of(try (try at).parse_digits(10)) }
}

fn parse_coordinate(text: Str) -> u16? { u16.of(try text.parse_digits(10)) }

pub const ok_line = "ok\n"
pub const pong_line = "pong\n"

// Only the reply to `resume` has a standing.
pub fn welcome_line(now: Time, standing: Standing?) -> Text {
  word = standing?.word else return "welcome {now}\n"
  "welcome {now} {word}\n"
}

pub fn refusal_line(refusal: Refusal) -> Text { "error {refusal.reason}\n" }

spec fn steps_text(steps: [Step]) -> [u8] {
  last = steps.last() else return []
  steps_text(steps[..steps.size - 1]) + " " + step_text(last.cell, last.at)
}

pub fn answer_line(answer: Answer) -> Text {
  claim result == match answer {
    :booked(timetable) => "booked" + steps_text(timetable.steps) + "\n"
    :blocked(cell) => "blocked " + signed_decimal(cell.x) + "," + signed_decimal(cell.y) + "\n"
  }

  match answer {
    :booked(timetable) => booked_line(timetable.steps)
    :blocked(cell) => "blocked {cell.x},{cell.y}\n"
  }
}

fn booked_line(steps: [Step]) -> Text {
  claim result == "booked" + steps_text(steps) + "\n"

  var line = "booked"
  for step in steps { line.add(" {step.cell.x},{step.cell.y}@{step.at}") }

  line.push('\n')
  line
}

spec fn kind_word(kind: Kind) -> [u8] {
  match kind {
    :following => "following"
    :same_cell => "shared"
    :head_on => "swap"
  }
}

spec fn step_text(cell: Cell, at: Int) -> [u8] {
  signed_decimal(cell.x) + "," + signed_decimal(cell.y) + "@" + signed_decimal(at)
}

spec fn stays_text(stays: [Stay]) -> [u8] {
  last = stays.last() else return []
  end = if last.until is some(until) { signed_decimal(until) } else { [] }
  stays_text(stays[..stays.size - 1]) + " " + step_text(last.cell, last.from) + ".." + end
}

pub fn notice_line(subject: RobotId, update: Notice) -> Text {
  claim result == match update {
    :clear => "clear " + signed_decimal(subject) + "\n"
    :conflict(found) => "conflict "
      + signed_decimal(subject)
      + " "
      + kind_word(found.kind)
      + stays_text(found.stretch)
      + "\n"
    :obstacle(stays) => "obstacle " + signed_decimal(subject) + stays_text(stays) + "\n"
  }

  match update {
    :clear => "clear {subject}\n"
    :conflict(found) => stretch_line("conflict {subject} {found.kind.label}", found.stretch)
    :obstacle(stays) => stretch_line("obstacle {subject}", stays)
  }
}

// Each stay is written as X,Y@FROM..UNTIL, with no UNTIL if it has no end.
fn stretch_line(take head: Text, stays: [Stay]) -> Text {
  claim result == old head + stays_text(stays) + "\n"

  var line = head
  for stay in stays {
    line.add(" {stay.cell.x},{stay.cell.y}@{stay.from}..")
    if stay.until is some(until) { line.add_int(until) }
  }

  line.push('\n')
  line
}
