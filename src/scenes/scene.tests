// What the scenes share. A scene runs the real main on a simulated network and clock, so a wait
// takes no time and a race can be repeated.
import net
import server/scenarios { close, wait, write_bytes }
import ../main

pub fn with_server(scenario: fn(), flags: [Str] = ["--gap", "500ms", "--timeout", "60s"]) {
  var settings: List<Str> = ["--listen", "127.0.0.1:8090"]
  settings.extend(flags)
  scenarios.run(main.main, settings: settings, scenario)
}

// Runs with the usual gap, and robots 1 to 3 connected. It's given a time an hour from now.
pub fn with_three_robots(scenario: fn(Int)) {
  with_server(flags: ["--timeout", "60s"], () => {
    for id in ["1", "2"] { join(id) }

    scenario(join_at("3") + 3_600_000)
  })
}

// Named connections, which read whatever arrives each time that they send.

// Sends text on the named connection, which stays open, and returns what arrives.
pub fn send(connection: Str, text: Str) -> Text {
  write_bytes(connection, text, 200ms).bytes().utf8_lossy()
}

pub fn receive(connection: Str) -> Text { send(connection, "") }

// Opens the named connection, and sends nothing yet.
pub fn open(connection: Str) { expect receive(connection) == "" }

pub fn drop_connection(id: Str) {
  close(id)
  wait(100ms)
}

pub fn expect_last_words(connection: Str, text: Str, last_words: Str) {
  reply = write_bytes(connection, text, 1s)
  expect reply.bytes() == last_words
  expect reply.is_closed()
}

// Sends a line in which `@+N` stands for the time `t + N`, and writes what arrives the same way.
pub fn ask(t: Int, id: Str, line: Str) -> Text {
  sent = line.words().map(word => {
    (cell, offset) = word.cut_text("@+")
    if offset?.to_int() is some(n) { "{cell}@{t + n}" } else { copy word }
  })

  heard = send(id, "{sent.join(" ")}\n").lines().map(reply => {
    words = reply.words().map(word => {
      (cell, at) = word.cut('@')
      if at?.to_int() is some(time) { "{cell}@+{time - t}" } else { copy word }
    })

    words.join(" ")
  })

  heard.join("\n")
}

// The lines about one robot, with its id left out.
pub fn notices_about(id: Int, heard: Str) -> List<Text> {
  heard.lines().filter(line => line.words().get(1) == "{id}").map(line => line.replace(" {id}", ""))
}

// Greetings.

// Connects a robot, on a connection that's named for its id.
pub fn join(id: Str) { _ = join_at(id) }

// Connects a robot, and returns the broker's time.
pub fn join_at(id: Str) -> Int {
  send(id, "hello {id}\n").trim().strip_prefix("welcome ")?.to_int() else panic("no welcome")
}

// Resumes robot 1, which has no conflicts, on the named connection.
pub fn resume_on(connection: Str) { expect is_welcome(send(connection, "resume 1\n")) }

pub fn resume_word(connection: Str) -> Text { word_in(send(connection, "resume 1\n")) }

pub fn is_welcome(heard: Str) -> Bool { heard.lines() is [line] and line.starts_with("welcome ") }

// The word that ends the reply to `resume`.
pub fn word_in(heard: Str) -> Text {
  line = heard.lines().last() else panic("no reply")
  ["welcome", time, word] = line.words().list() else panic("not a welcome with a word")
  expect time.to_int() is not none
  word
}

// Bare sockets, for a robot that only reads when the test says so.

pub fn open_socket() -> net.Conn { net.connect("127.0.0.1", 8090) }

pub fn read_through_pong(socket: net.Conn) {
  var heard = List<u8>()
  while not heard.contains("pong\n") { expect Net.read(socket, edit heard, 1 << 16) is :ok(_) }
}

pub fn read_through_welcome(socket: net.Conn) -> Text {
  var heard = List<u8>()
  while not heard.contains("welcome ") { expect Net.read(socket, edit heard, 1 << 16) is :ok(_) }

  heard.utf8_lossy()
}

pub fn read_what_has_come(socket: net.Conn, edit heard: List<u8>) {
  while not net.read_would_block(socket) { expect Net.read(socket, edit heard, 1 << 16) is :ok(_) }
}

pub fn read_until_closed(socket: net.Conn) -> List<u8> {
  var heard = List<u8>()
  while Net.read(socket, edit heard, 1 << 16) is :ok(_) {}

  heard
}

// Plans.

pub const east = "plan 0,0@0 1,0@1000 2,0@2000 3,0@3000 4,0@4000\n"

// A plan to drive from 0,0 to 3,0, taking ten seconds for each cell.
pub fn slowly_east(start: Int) -> Text {
  "plan 0,0@{start} 1,0@{start + 10_000} 2,0@{start + 20_000} 3,0@{start + 30_000}\n"
}

pub fn long_plan(start: Int) -> Text {
  "plan {List.filled_by(1000, x => "{x},0@{start + 10 * x}").join(" ")}\n"
}

pub fn robots_in_one_aisle(count: Size) -> List<net.Conn> {
  List.filled_by(count, i => {
    robot = open_socket()
    robot.add("hello {10 + i}\n{long_plan(0)}")
    robot
  })
}

// Links whose lines are kept waiting.

pub type Holdup = nothing | slowed | stopped_reading

// Connects robot 1, and leaves its next lines waiting for that reason. Robot 2 has to be connected.
pub fn begin_holdup(holdup: Holdup, flood_size: Size = 200) -> net.Conn {
  robot = open_socket()
  robot.add("hello 1\n")
  match holdup {
    :nothing => {}
    :slowed => robot.add("plan 0,0@0\n".repeat(flood_size))
    :stopped_reading => {
      robot.add(long_plan(0))
      for start in 0..5 { _ = send("2", long_plan(start)) }
    }
  }

  robot
}

// Connects robots 1 and 2, and returns robot 1's link once it has been welcomed and held up.
pub fn held_up_link(holdup: Holdup) -> net.Conn {
  join("2")
  robot = begin_holdup(holdup)
  wait(100ms)
  robot
}

// Generated inputs.

pub type Few = Int where 0 <= it <= 3
pub type DelayMs = Int where 0 <= it <= 8000
pub type Column = Int where 1 <= it <= 3
pub type Line = park(Column) | refused_booking | leave | ping | refused_plan | nonsense

pub fn Line.text(self) -> Text {
  match self {
    :park(x) => "plan {x},9@0\n"
    :refused_booking => "book soon 1,9@0\n"
    :leave => "leave\n"
    :ping => "ping\n"
    :refused_plan => "plan 1,9@0 3,9@1\n"
    :nonsense => "dance\n"
  }
}

// Where a robot in column 1 is once it has sent these lines.
pub fn column_after(lines: [Line]) -> Int? {
  var column: Int? = 1
  for line in lines {
    match line {
      :park(x) => column = x
      :leave => column = none
      :ping | :refused_plan | :refused_booking => {}
      :nonsense => break
    }
  }

  column
}
