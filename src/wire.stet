// The protocol's text: the lines that robots send, and the lines that they're sent.

pub const max_line_size = 32 << 10

pub type RobotId = u32
pub type Command = hello(RobotId) | ping

// Why a command had no effect.
pub table Refusal | reason: Str {
  bad_command     | "bad-command"
  hello_first     | "hello-first"
  already_greeted | "already-greeted"
  id_in_use       | "id-in-use"
  too_many_robots | "too-many-robots"
}

pub fn parse_command(line: [u8]) -> Command fails Refusal {
  text = line.utf8() else fail Refusal.bad_command
  match text.words().list() {
    ["hello", id] => :hello(parse_id(id) else fail Refusal.bad_command)
    ["ping"] => :ping
    else => fail Refusal.bad_command
  }
}

fn parse_id(text: Str) -> RobotId? { u32.of(try text.parse_digits(10)) }

pub fn refusal_line(refusal: Refusal) -> Text { "error {refusal.reason}\n" }
