// How a robot's old connections make way for its new one.
import net
import tasks
import server/scenarios { wait, write_bytes }
import ./scene {
  Holdup, Line, ask, column_after, drop_connection, expect_last_words, held_up_link, is_welcome,
  join, join_at, open, open_socket, read_through_pong, read_through_welcome, read_until_closed,
  receive, resume_on, resume_word, send, with_server, with_three_robots,
}

with scenarios

type Fate = closes | is_reset | times_out

// One of robot 1's connections, by the order in which they opened.
type Opened = Int where 0 <= it < 5

// What a connection does after it's welcomed and has sent a plan.
type Sequel = stays | closes | leaves | leaves_and_closes

// Resumes robot 1, and returns as soon as it's welcomed.
fn new_link() -> net.Conn {
  socket = open_socket()
  socket.add("resume 1\n")
  _ = read_through_welcome(socket)
  socket
}

test "a robot can resume twice over, and its old connections can't speak for it" {
  with_three_robots(t => {
    expect ask(t, "1", "plan 0,0@+0") == "ok"
    for connection in ["B", "C"] { resume_on(connection) }

    expect_last_words("1", "", "bye replaced\n")
    expect_last_words("B", "leave\n", "bye replaced\n")
    expect ask(t, "2", "book 0 0,0@+0") == "blocked 0,0"
    expect send("C", "ping\n") == "pong\n"
  })
}

test "a welcome doesn't wait for an old link that's held up, which is then closed" {
  holdup = each(Holdup.all)
  with_server(() => {
    old_link = held_up_link(holdup)
    start = Clock.monotonic()
    robot = new_link()
    expect Clock.monotonic() - start < 250ms

    heard = read_until_closed(old_link)
    expect Clock.monotonic() - start < 500ms
    expect heard.ends_with("\nbye replaced\n") == (holdup is not :stopped_reading)
    robot.add("ping\n")
    read_through_pong(robot)
    expect not receive("2").contains("obstacle")
  })
}

test "a robot that resumes is where its old link put it before the welcome, and not after" (
  before: [Line; 3],
  after: [Line; 3],
  holdup: Holdup,
  fate: Fate,
) {
  with_server(flags: ["--timeout", "3s"], () => {
    old_link = held_up_link(holdup)
    moves = before.filter(line => line is not :nonsense)
    old_link.add("plan 1,9@0\n{moves.map(line => line.text()).join("")}plan 4,9@0")
    wait(50ms)
    robot = new_link()

    // This also finishes the line that was cut short.
    _ = Net.write(old_link, "\n{after.map(line => line.text()).join("")}")
    match fate {
      :closes => Net.shutdown(old_link)
      :is_reset => net.reset(old_link)
      :times_out => {}
    }

    for _ in 0..12 {
      wait(1s)
      robot.add("ping\n")
      read_through_pong(robot)
    }

    join("3")
    expect send("3", "plan 0,9@0 1,9@1 2,9@2 3,9@3 4,9@4\n")
      == if column_after(moves) is some(x) { "conflict 1 shared {x},9@0..\nok\n" } else { "ok\n" }
  })
}

test "a plan that was held up on the old link doesn't replace one from the new link" {
  holdup = each(Holdup.all)
  with_server(() => {
    old_link = held_up_link(holdup)
    old_link.add("plan 1,9@0\n")
    expect write_bytes("B", "resume 1\nplan 2,9@0\n", 1s).bytes().contains("welcome ")
    wait(20s)

    join("3")
    expect send("3", "plan 1,9@0 2,9@1\n") == "conflict 1 shared 2,9@0..\nok\n"
  })
}

test "a broker that stalls during a resume still takes the old link's last plan" {
  holdup = each(Holdup.all)
  with_server(() => {
    old_link = held_up_link(holdup)
    old_link.add("plan 1,9@0\n")
    robot = open_socket()
    robot.add("resume 1\n")
    wait(each(10ms, 30ms, 60ms))
    scenarios.main_host().pause(5s)
    wait(7s)
    Net.close(robot)

    join("3")
    expect send("3", "plan 1,9@0\n") == "obstacle 1 1,9@0..\nok\n"
  })
}

// Connections that greet at once, or out of order.

test "of several connections that resume one id at once, just one is left" {
  was_connected = each(true, false)
  opens_in_turn = each(true, false)
  with_server(() => {
    join("2")
    _ = send("2", "plan 4,0@0\n")
    if was_connected { join("1") }
    if opens_in_turn {
      for i in 0..3 { open("twin-{i}") }
    }

    heard = simulate(only: [], () => tasks.map_index(3, i => {
      send("twin-{i}", "resume 1\n") + receive("twin-{i}")
    }))

    for i, text in heard {
      expect text == "bye replaced\n" or is_welcome(text.trim_suffix("bye replaced\n"))
      if is_welcome(text) { expect send("twin-{i}", "ping\n") == "pong\n" }
    }

    expect heard.count(text => is_welcome(text)) == 1
    if opens_in_turn { expect is_welcome(heard[2]) }
    expect receive("2") == ""
  })
}

// The plans take longer than a welcome waits, so most of these links are passed over.
test "links that were passed over are closed, and use up none of the robot's pace" {
  with_server(() => {
    join("1")
    crowd = tasks.map_index(150, _ => {
      socket = open_socket()
      socket.add("resume 1\nplan 0,0@0\n")
      socket
    })

    wait(50ms)
    robot = new_link()
    start = Clock.monotonic()
    robot.add("{"plan 1,9@0\n".repeat(10)}ping\n")
    read_through_pong(robot)
    expect Clock.monotonic() - start < 600ms
    for socket in crowd { expect read_until_closed(socket).ends_with("bye replaced\n") }

    expect Clock.monotonic() - start < 2s
  })
}

test "a late resume on an older connection doesn't cut off the robot's newer one" {
  with_server(flags: [], () => {
    t = join_at("1") + 3_600_000
    expect ask(t, "1", "plan 0,0@+0") == "ok"
    open("B")
    expect resume_word("C") == "kept"
    expect ask(t, "C", "plan 1,0@+0") == "ok"
    expect_last_words("B", "resume 1\nplan 0,0@{t}\n", "bye replaced\n")
    expect send("C", "ping\n") == "pong\n"

    join("2")
    expect ask(t, "2", "book 0 1,0@+0") == "blocked 1,0"
    expect ask(t, "2", "plan 1,0@+0").starts_with("conflict 1 shared ")
  })
}

test "a late greeting on an older connection doesn't move a lost robot" {
  greeting = each("hello 1", "resume 1")
  with_server(flags: [], () => {
    t = Clock.now().ms() + 3_600_000
    open("A")
    resume_on("B")
    expect ask(t, "B", "plan 1,0@+0") == "ok"
    drop_connection("B")
    expect_last_words("A", "{greeting}\nplan 0,0@{t}\n", "bye replaced\n")

    join("2")
    expect ask(t, "2", "book 0 1,0@+0") == "blocked 1,0"
    expect is_welcome(send("C", "hello 1\n"))
  })
}

test "in whatever order a robot's connections greet, none undoes one that opened later" (
  greetings: [(Opened, Bool, Sequel); 6],
) {
  with_server(() => {
    for i in 0..5 { open("link-{i}") }

    var greeted = Set<Int>(), latest: Int? = none, is_connected = false, column: Int? = none
    for (i, resumes, sequel) in greetings {
      if not greeted.add(i) { continue }
      link = "link-{i}"
      lines = "{if resumes { "resume" } else { "hello" }} 1\nplan {i},9@0\n"
      if is_connected and not resumes {
        expect_last_words(link, lines, "error id-in-use\n")
      } else if (is_connected or column is not none) and latest is some(newer) and newer > i {
        expect_last_words(link, lines, "bye replaced\n")
      } else {
        expect send(link, lines).strip_suffix("ok\n") is some(rest) and is_welcome(rest)
        latest = i
        column = if sequel is :stays | :closes { i } else { none }
        is_connected = sequel is :stays | :leaves
        if column is none { expect send(link, "leave\n") == "ok\n" }
        if not is_connected { drop_connection(link) }
      }

      if is_connected and latest is some(newest) {
        expect send("link-{newest}", "ping\n") == "pong\n"
      }
    }

    join("3")
    word = if is_connected { "conflict 1 shared" } else { "obstacle 1" }
    expect send("3", "plan 0,9@0 1,9@1 2,9@2 3,9@3 4,9@4\n")
      == if column is some(x) { "{word} {x},9@0..\nok\n" } else { "ok\n" }
    expect send("fresh", "resume 1\n").contains("welcome ")
  })
}
