// A robot that a script drives one command at a time. It only reads while it waits for a reply.
import net
import streams
import tasks

// `known` has the first word of the notice that it holds about each other robot.
pub unique type Robot {
  pub readonly socket: net.Conn,
  pub readonly lines: streams.LineReader =
    streams.LineReader.new_fail_fast(max_line_bytes: 1 << 20),
  pub readonly known: Map<Int, Text> = Map(),
  pub readonly notice_count: Int = 0,
}

// Opens a connection, and sends nothing yet.
pub fn connect(port: net.Port) -> Robot { Robot { socket: net.connect("127.0.0.1", port) } }

pub fn greeted(port: net.Port, id: Int) -> Robot {
  var robot = connect(port)
  robot.ask("hello {id}", "welcome ")
  robot
}

pub fn new_robot(port: net.Port, id: Int, steps: Str) -> Robot {
  var robot = greeted(port, id)
  robot.ask("plan {steps}", "ok")
  robot
}

// Returns the robot on a new link, and leaves the old one open.
pub fn resumed(port: net.Port, id: Int) -> Robot {
  var robot = Robot { socket: net.connect("127.0.0.1", port) }
  robot.ask("resume {id}", "welcome ")
  robot
}

// Sends a command, and reads notices until its reply comes.
pub fn Robot.ask(edit self, command: Str, reply: Str) {
  @socket.add("{command}\n".bytes)
  while @socket.next_line(edit @lines) {
    line = @lines.line().utf8_lossy()
    if line.starts_with(reply) { return }

    id = line.words().get(1)?.to_int() else panic("unexpected line: {line}")
    if line.starts_with("clear ") { @known.swap_remove(id) } else { @known[id] = line.cut(' ').0 }
    @notice_count += 1
  }

  panic("the broker closed a connection")
}

// The least time that a command takes in five tries, from off the floor.
pub fn Robot.time(edit self, command: Str, reply: Str) -> Duration {
  times = List.filled_by(5, _ => {
    start = Clock.monotonic()
    @ask(command, reply)
    taken = Clock.monotonic() - start
    @ask("leave", "ok")
    taken
  })

  times.sorted()[0]
}

pub fn Robot.last_line(edit self) -> Text {
  var line = ""
  while @socket.next_line(edit @lines) { line = @lines.line().utf8_lossy() }

  line
}

pub fn catch_up(edit robots: [Robot]) {
  tasks.each(edit robots, (_, robot) => robot.ask("ping", "pong"))
}
