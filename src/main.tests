// These tests run the real main on a simulated network and clock, so a wait takes no time and a
// race can be repeated.
import net
import sim
import tasks
import server/scenarios { checkpoint, send_sigterm, wait, write_bytes, write_bytes_until }
import ./scenes/scene {
  DelayMs, Few, Holdup, Line, ask, column_after, drop_connection, east, expect_last_words,
  held_up_link, is_welcome, join, join_at, long_plan, notices_about, open, open_socket,
  read_through_pong, read_through_welcome, read_until_closed, read_what_has_come, receive,
  resume_on, resume_word, robots_in_one_aisle, send, slowly_east, with_server, with_three_robots,
  word_in,
}

with scenarios

test "a robot stays connected for as long as it pings" {
  with_server(flags: ["--timeout", "3s"], () => {
    join("1")
    for _ in 0..3 {
      wait(2s)
      expect send("1", "ping\n") == "pong\n"
    }

    wait(3s)
    expect_last_words("1", "", "bye silent\n")
  })
}

test "the timeout is 10 seconds unless it's set" {
  with_server(flags: [], () => {
    join("1")
    wait(9500ms)
    expect send("1", "ping\n") == "pong\n"
    wait(10s)
    expect_last_words("1", "", "bye silent\n")
  })
}

test "a shutdown doesn't wait for an idle robot" {
  with_server(() => {
    join("1")
    since = checkpoint()
    send_sigterm()
    expect since.exit_codes() == [0]
    elapsed_ms = checkpoint().at - since.at
    expect elapsed_ms < 1000
    expect receive("1") == "bye shutting-down\n"
  })
}

test "the gap is 2 seconds unless it's set, and can be from 0 to an hour" {
  cases: List<(List<Str>, Int)> = [([], 2000), (["--gap", "0s"], 0), (["--gap", "1h"], 3_600_000)]
  (flags, gap) = each(cases)
  with_server(flags: flags, () => {
    for id in ["1", "2"] { join(id) }

    expect send("1", "plan 0,0@0 1,0@1000\n") == "ok\n"
    expect send("2", "plan 0,1@0 0,0@{1000 + gap}\n")
      == "conflict 1 following 0,0@0..1000 1,0@1000..\nok\n"
    expect send("2", "plan 0,1@0 0,0@{1001 + gap}\n") == "clear 1\nok\n"
  })
}

test "a robot that falls silent is lost, however much it's being sent" {
  with_server(flags: ["--timeout", "3s"], () => {
    for id in ["1", "2"] { join(id) }

    _ = send("1", "plan 4,0@0\n")
    var heard = ""
    for i in 0..4 {
      heard.add(send("2", "plan 4,0@{i}\n"))
      wait(1s)
    }

    expect heard.contains("obstacle 1 4,0@0..\n")
  })
}

test "a robot that stops reading holds nobody up, and is lost" {
  with_server(flags: ["--timeout", "3s"], () => {
    for id in ["1", "2"] { join(id) }

    _ = send("1", long_plan(0))
    var heard = ""
    for start in 0..10 {
      heard = send("2", long_plan(start))
      expect heard.ends_with("ok\n")
    }

    for _ in 0..4 {
      heard.add(send("2", "ping\n"))
      wait(1s)
    }

    expect heard.contains("obstacle 1 999,0@9990..\n")
  })
}

test "a robot that falls 4 MB behind is told so, and is lost along its last plan" {
  t = 1_800_000_000_000
  (last_line, news) = each(
    ("", "obstacle 1 999,0@{t + 9990}..\n"),
    ("plan 999,0@0\n", "conflict 1 shared 999,0@0..\nobstacle 1 999,0@0..\n"),
  )
  with_server(() => {
    join("2")
    slow = open_socket()
    slow.add("hello 1\n")
    wait(100ms)
    slow.add(long_plan(t))

    // Each of these plans sends both robots a notice of 35 KB, and robot 1 reads none of them yet.
    for round in 0..130 { expect send("2", long_plan(t + round)).ends_with("ok\n") }

    slow.add(last_line)
    wait(100ms)
    var heard = read_until_closed(slow)
    expect heard.ends_with("..\nbye too-far-behind\n") and Net.read(slow, edit heard, 1) is :closed
    expect receive("2") == news
  })
}

test "a flood of plans is slowed to 20 a second after the first 50, and none is dropped" {
  with_server(() => {
    join("1")
    since = checkpoint()
    oks = "ok\n".repeat(110)
    reply = write_bytes_until("1", "plan 0,0@0\n".repeat(110), 10s, so_far => so_far.bytes() == oks)
    expect reply.bytes() == oks
    expect 3000 <= checkpoint().at - since.at <= 3200
  })
}

test "a robot that keeps reconnecting has its plans slowed like any other" {
  with_server(() => {
    since = checkpoint()
    oks = "ok\n".repeat(50)
    for _ in 0..4 {
      join("1")
      reply =
        write_bytes_until("1", "plan 0,0@0\n".repeat(50), 10s, so_far => so_far.bytes() == oks)
      expect reply.bytes() == oks
      drop_connection("1")
    }

    expect checkpoint().at - since.at >= 150 * 50
  })
}

// Robot 1 connects again and again, sends a few lines, and closes without reading the replies.
test "however a robot connects, a neighbor hears of 50 of its plans and then 20 a second" (
  pings: Few,
  extra_plans: Few,
  leaves: Bool,
  pause: Few,
) {
  with_server(() => {
    join("2")
    _ = send("2", "plan 0,0@0\n")
    start = Clock.now()
    for round in 0..100 {
      robot = open_socket()
      plans = List.filled_by(1 + extra_plans, i => "plan 0,0@{4 * round + i}\n").join("")
      robot.add("hello 1\n{"ping\n".repeat(pings)}{if leaves { "leave\n" } else { "" }}{plans}")
      Net.close(robot)
      _ = tasks.sleep(5ms + 5ms * pause)
    }

    heard = receive("2").count("conflict 1 ")
    expect 50 < heard <= 50 + (Clock.now() - start).ms() / 50
  })
}

test "bookings, blocked or not, share the pace of plans" {
  with_server(() => {
    for id in ["1", "2"] { join(id) }

    _ = send("2", "plan 1,0@0\n")
    since = checkpoint()
    lines = "plan 0,0@0\nbook 0 0,0@0\nbook 0 0,0@0 1,0@1\n".repeat(40)
    replies = "ok\nbooked 0,0@0\nblocked 1,0\n".repeat(40)
    expect write_bytes_until("1", lines, 10s, so_far => so_far.bytes() == replies).bytes()
      == replies
    expect 3500 <= checkpoint().at - since.at <= 3700
  })
}

test "a robot that resumes keeps its plan, and its old connection is closed" {
  with_three_robots(t => {
    expect ask(t, "1", "plan 0,0@+0 1,0@+1000") == "ok"
    resume_on("B")
    expect_last_words("1", "", "bye replaced\n")
    heard = ask(t, "2", "plan 1,0@+0 0,0@+1000")
    expect heard.starts_with("conflict 1 swap ") and heard.ends_with("..\nok")
    expect receive("B").starts_with("conflict 2 swap ")
  })
}

test "a robot that resumes isn't lost when its dead link times out" {
  with_server(flags: ["--timeout", "1s"], () => {
    t = Clock.now().ms() + 3_600_000
    join("1")
    expect ask(t, "1", "plan 3,3@+0") == "ok"
    resume_on("B")
    for _ in 0..15 {
      wait(100ms)
      expect send("B", "ping\n") == "pong\n"
    }

    join("2")
    expect ask(t, "2", "plan 3,3@+0").lines() is [conflict, "ok"]
      and conflict.starts_with("conflict 1 shared ")
  })
}

test "a robot that resumes is still parked" {
  with_three_robots(t => {
    expect ask(t, "1", "plan 0,0@+0") == "ok"
    resume_on("B")
    expect ask(t, "B", "book 0 0,0@+0 1,0@+1000") == "booked 0,0@+0 1,0@+1000"
  })
}

test "a robot can resume twice over, and its old connections can't speak for it" {
  with_three_robots(t => {
    expect ask(t, "1", "plan 0,0@+0") == "ok"
    for connection in ["B", "C"] { resume_on(connection) }

    expect_last_words("1", "", "bye replaced\n")
    expect_last_words("B", "leave\n", "bye replaced\n")
    expect ask(t, "2", "book 0 0,0@+0") == "blocked 0,0"
    expect send("C", "ping\n") == "pong\n"
  })
}

test "resume does what hello does if the robot isn't connected" {
  with_three_robots(t => {
    expect is_welcome(send("B", "resume 7\n"))
    expect ask(t, "1", "plan 2,0@+0") == "ok"
    drop_connection("1")
    resume_on("C")
    expect ask(t, "C", "book 0 2,0@+0") == "error not-parked"
  })
}

test "a robot that resumes is told its conflicts and obstacles again, and nobody else hears of it" {
  with_server(() => {
    for id in ["1", "2", "3"] { join(id) }

    _ = send("2", "plan 4,0@0\n")
    _ = send("3", "plan 0,0@0\n")
    drop_connection("3")
    notices = "conflict 2 shared 4,0@0..\nobstacle 3 0,0@0..\n"
    expect send("1", east) == "{notices}ok\n"
    _ = receive("2")

    expect send("B", "resume 1\n").strip_prefix(notices) is some(rest) and is_welcome(rest)
    drop_connection("1")
    wait(20s)
    expect receive("2") == ""
    expect send("B", "leave\n") == "clear 2\nclear 3\nok\n"
  })
}

test "of several connections that resume one id at once, just one is left" {
  was_connected = each(true, false)
  opens_in_turn = each(true, false)
  with_server(() => {
    join("2")
    _ = send("2", "plan 4,0@0\n")
    if was_connected { join("1") }
    if opens_in_turn {
      for i in 0..3 { open("twin-{i}") }
    }

    heard = simulate(only: [], () => tasks.map_index(3, i => {
      send("twin-{i}", "resume 1\n") + receive("twin-{i}")
    }))

    for i, text in heard {
      expect text == "bye replaced\n" or is_welcome(text.trim_suffix("bye replaced\n"))
      if is_welcome(text) { expect send("twin-{i}", "ping\n") == "pong\n" }
    }

    expect heard.count(text => is_welcome(text)) == 1
    if opens_in_turn { expect is_welcome(heard[2]) }
    expect receive("2") == ""
  })
}

// Resumes robot 1, and returns as soon as it's welcomed.
fn new_link() -> net.Conn {
  socket = open_socket()
  socket.add("resume 1\n")
  _ = read_through_welcome(socket)
  socket
}

test "a welcome doesn't wait for an old link that's held up, which is then closed" {
  holdup = each(Holdup.all)
  with_server(() => {
    old_link = held_up_link(holdup)
    start = Clock.monotonic()
    robot = new_link()
    expect Clock.monotonic() - start < 250ms

    heard = read_until_closed(old_link)
    expect Clock.monotonic() - start < 500ms
    expect heard.ends_with("\nbye replaced\n") == (holdup is not :stopped_reading)
    robot.add("ping\n")
    read_through_pong(robot)
    expect not receive("2").contains("obstacle")
  })
}

type Fate = closes | is_reset | times_out

test "a robot that resumes is where its old link put it before the welcome, and not after" (
  before: [Line; 3],
  after: [Line; 3],
  holdup: Holdup,
  fate: Fate,
) {
  with_server(flags: ["--timeout", "3s"], () => {
    old_link = held_up_link(holdup)
    moves = before.filter(line => line is not :nonsense)
    old_link.add("plan 1,9@0\n{moves.map(line => line.text()).join("")}plan 4,9@0")
    wait(50ms)
    robot = new_link()

    // This also finishes the line that was cut short.
    _ = Net.write(old_link, "\n{after.map(line => line.text()).join("")}")
    match fate {
      :closes => Net.shutdown(old_link)
      :is_reset => net.reset(old_link)
      :times_out => {}
    }

    for _ in 0..12 {
      wait(1s)
      robot.add("ping\n")
      read_through_pong(robot)
    }

    join("3")
    expect send("3", "plan 0,9@0 1,9@1 2,9@2 3,9@3 4,9@4\n")
      == if column_after(moves) is some(x) { "conflict 1 shared {x},9@0..\nok\n" } else { "ok\n" }
  })
}

test "a plan that was held up on the old link doesn't replace one from the new link" {
  holdup = each(Holdup.all)
  with_server(() => {
    old_link = held_up_link(holdup)
    old_link.add("plan 1,9@0\n")
    expect write_bytes("B", "resume 1\nplan 2,9@0\n", 1s).bytes().contains("welcome ")
    wait(20s)

    join("3")
    expect send("3", "plan 1,9@0 2,9@1\n") == "conflict 1 shared 2,9@0..\nok\n"
  })
}

test "a robot's pace of plans carries on when it resumes" {
  with_server(() => {
    join("1")
    since = checkpoint()
    oks = "ok\n".repeat(50)
    for round in 0..4 {
      resume_on("link-{round}")
      lines = "plan 0,0@0\n".repeat(50)
      expect write_bytes_until("link-{round}", lines, 10s, so_far => so_far.bytes() == oks).bytes()
        == oks
    }

    expect checkpoint().at - since.at >= 150 * 50
  })
}

test "a shutdown doesn't wait for a robot that's resuming" {
  holdup = each(Holdup.all)
  with_server(() => {
    old_link = held_up_link(holdup)
    robot = open_socket()
    robot.add("resume 1\n")
    wait(20ms)
    since = checkpoint()
    send_sigterm()
    expect read_until_closed(robot).ends_with("\nbye shutting-down\n")
    expect checkpoint().at - since.at < 500
    Net.close(old_link)
    expect since.exit_codes() == [0]
  })
}

// The old link's last ping is in cell 1,0, and the robot was to be in 2,0 when it resumes.
test "a robot that's lost after it resumes is an obstacle from its last ping on either link" {
  (greeting, later, x) =
    each(("resume 1\n", "", 1), ("resume 1\nping\n", "", 1), ("resume 1\n", "ping\n", 2))
  with_server(() => {
    t = join_at("1")
    expect send("1", slowly_east(t)) == "ok\n"
    wait(12s)
    expect send("1", "ping\n") == "pong\n"
    wait(10s)
    expect send("B", greeting).starts_with("welcome ")
    _ = send("B", later)
    drop_connection("B")

    join("2")
    expect send("2", "plan 3,0@{t + 90_000}\n").starts_with("obstacle 1 {x},0@{t + 10_000 * x}.. ")
  })
}

test "a robot that missed its booking's reply and resumes still leaves an obstacle where it was" {
  with_server(() => {
    t = Clock.now().ms()
    old_link = open_socket()
    old_link.add("hello 1\nplan 0,0@0\n")
    wait(5s)
    old_link.add("book 60000 0,0@0 1,0@{t} 2,0@{t + 1000}\n")
    wait(20s)
    resume_on("B")
    drop_connection("B")

    join("2")
    heard = send("2", "plan 0,0@0\n")
    expect heard.starts_with("obstacle 1 0,0@0.. 1,0@") and heard.contains(" 2,0@")
  })
}

test "a broker that stalls during a resume still takes the old link's last plan" {
  holdup = each(Holdup.all)
  with_server(() => {
    old_link = held_up_link(holdup)
    old_link.add("plan 1,9@0\n")
    robot = open_socket()
    robot.add("resume 1\n")
    wait(each(10ms, 30ms, 60ms))
    scenarios.main_host().pause(5s)
    wait(7s)
    Net.close(robot)

    join("3")
    expect send("3", "plan 1,9@0\n") == "obstacle 1 1,9@0..\nok\n"
  })
}

// The plans take longer than a welcome waits, so most of these links are passed over.
test "links that were passed over are closed, and use up none of the robot's pace" {
  with_server(() => {
    join("1")
    crowd = tasks.map_index(150, _ => {
      socket = open_socket()
      socket.add("resume 1\nplan 0,0@0\n")
      socket
    })

    wait(50ms)
    robot = new_link()
    start = Clock.monotonic()
    robot.add("{"plan 1,9@0\n".repeat(10)}ping\n")
    read_through_pong(robot)
    expect Clock.monotonic() - start < 600ms
    for socket in crowd { expect read_until_closed(socket).ends_with("bye replaced\n") }

    expect Clock.monotonic() - start < 2s
  })
}

test "a robot that resumes is told when it has no plan, and then that its plan was kept" {
  with_server(flags: [], () => {
    t = Clock.now().ms() + 3_600_000
    for connection in ["A", "B"] { expect resume_word(connection) == "none" }

    expect ask(t, "B", "plan 3,3@+0") == "ok"
    expect resume_word("C") == "kept"
    expect send("D", "hello 2\n").words().list() is ["welcome", _]
  })
}

test "a robot that resumes is told that it's lost, until it sends a plan" {
  with_server(flags: [], () => {
    t = join_at("1") + 3_600_000
    expect ask(t, "1", "plan 3,3@+0") == "ok"
    drop_connection("1")
    expect resume_word("B") == "lost"
    expect send("B", "ping\n") == "pong\n"
    expect resume_word("C") == "lost"
    expect ask(t, "C", "plan 3,3@+0") == "ok"
    expect resume_word("D") == "kept"
    expect send("D", "leave\n") == "ok\n"
    expect resume_word("E") == "none"
  })
}

type Break = roams | closes | times_out | broker_restarts

test "whatever came before, a welcome's word is what a neighbor then finds on the floor" (
  holdup: Holdup,
  rounds: [([Line; 2], Break); 3],
) {
  with_server(flags: ["--timeout", "3s"], () => {
    var robot = held_up_link(holdup), old_links = List<net.Conn>()
    robot.add("plan 1,9@0\n")
    for (lines, interruption) in rounds {
      robot.add(lines.map(line => line.text()).join(""))
      wait(50ms)
      match interruption {
        :roams => {}
        :closes => Net.close(robot)
        :times_out => wait(12s)
        :broker_restarts => {
          scenarios.kill()
          scenarios.start([])
        }
      }

      old_links.push(replace(edit robot, open_socket()))
      robot.add("resume 1\n")
      expected = match word_in(read_through_welcome(robot)) {
        "kept" => "conflict"
        "lost" => "obstacle"
        "none" => "nothing"
        else => panic("an unknown word")
      }

      // A reset can discard the lines that were waiting, and leave the robot on an earlier plan.
      join("3")
      heard = send("3", "plan 0,0@0\nplan 999,0@0\nplan 1,9@0 2,9@1 3,9@2\nleave\n")
      expect (notices_about(1, heard).first() else "nothing").starts_with(expected)
      drop_connection("3")
    }
  })
}

test "a late resume on an older connection doesn't cut off the robot's newer one" {
  with_server(flags: [], () => {
    t = join_at("1") + 3_600_000
    expect ask(t, "1", "plan 0,0@+0") == "ok"
    open("B")
    expect resume_word("C") == "kept"
    expect ask(t, "C", "plan 1,0@+0") == "ok"
    expect_last_words("B", "resume 1\nplan 0,0@{t}\n", "bye replaced\n")
    expect send("C", "ping\n") == "pong\n"

    join("2")
    expect ask(t, "2", "book 0 1,0@+0") == "blocked 1,0"
    expect ask(t, "2", "plan 1,0@+0").starts_with("conflict 1 shared ")
  })
}

test "a late greeting on an older connection doesn't move a lost robot" {
  greeting = each("hello 1", "resume 1")
  with_server(flags: [], () => {
    t = Clock.now().ms() + 3_600_000
    open("A")
    resume_on("B")
    expect ask(t, "B", "plan 1,0@+0") == "ok"
    drop_connection("B")
    expect_last_words("A", "{greeting}\nplan 0,0@{t}\n", "bye replaced\n")

    join("2")
    expect ask(t, "2", "book 0 1,0@+0") == "blocked 1,0"
    expect is_welcome(send("C", "hello 1\n"))
  })
}

// One of robot 1's connections, by the order in which they opened.
type Opened = Int where 0 <= it < 5

// What a connection does after it's welcomed and has sent a plan.
type Sequel = stays | closes | leaves | leaves_and_closes

test "in whatever order a robot's connections greet, none undoes one that opened later" (
  greetings: [(Opened, Bool, Sequel); 6],
) {
  with_server(() => {
    for i in 0..5 { open("link-{i}") }

    var greeted = Set<Int>(), latest: Int? = none, is_connected = false, column: Int? = none
    for (i, resumes, sequel) in greetings {
      if not greeted.add(i) { continue }
      link = "link-{i}"
      lines = "{if resumes { "resume" } else { "hello" }} 1\nplan {i},9@0\n"
      if is_connected and not resumes {
        expect_last_words(link, lines, "error id-in-use\n")
      } else if (is_connected or column is not none) and latest is some(newer) and newer > i {
        expect_last_words(link, lines, "bye replaced\n")
      } else {
        expect send(link, lines).strip_suffix("ok\n") is some(rest) and is_welcome(rest)
        latest = i
        column = if sequel is :stays | :closes { i } else { none }
        is_connected = sequel is :stays | :leaves
        if column is none { expect send(link, "leave\n") == "ok\n" }
        if not is_connected { drop_connection(link) }
      }

      if is_connected and latest is some(newest) {
        expect send("link-{newest}", "ping\n") == "pong\n"
      }
    }

    join("3")
    word = if is_connected { "conflict 1 shared" } else { "obstacle 1" }
    expect send("3", "plan 0,9@0 1,9@1 2,9@2 3,9@3 4,9@4\n")
      == if column is some(x) { "{word} {x},9@0..\nok\n" } else { "ok\n" }
    expect send("fresh", "resume 1\n").contains("welcome ")
  })
}

fn aisle(start: Int) -> Text {
  "plan {List.filled_by(1000, i => "{100 + i},100@{start + 1000 * i}").join(" ")}\n"
}

fn wait_until(time: Int) { wait(Duration.from_ms(time - Clock.now().ms())) }

test "a silent robot whose socket fills is lost on time" {
  with_server(flags: [], () => {
    t = join_at("1")
    expect send("1", aisle(t)) == "ok\n"
    wait_until(t + 8000)
    join("2")
    for i in 0..20 { _ = send("2", aisle(t + 1500 + i)) }

    _ = send("2", "leave\n")
    wait_until(t + 11_000)
    expect send("2", "plan 101,100@{t + 90_000}\nleave\n").starts_with("obstacle 1 ")

    wait_until(t + 15_000)
    now = join_at("3")
    expect send("3", "book 0 101,101@{now} 101,100@{now + 1000}\n") == "blocked 101,100\n"
  })
}

type Tick = Int where 0 <= it < 12  // of 250 ms

// From `flood_at`, robot 1 is sent `notices` long notices a tick, and reads 5 KB a tick for each of
// `appetite`. From `mumbles_at`, it sends a space each tick, and never ends the line.
test "whatever a silent robot is sent or reads, it's lost one timeout after its last line" (
  last_line: Line,
  flood_at: Tick,
  notices: Few,
  appetite: Few,
  mumbles_at: Tick?,
) {
  with_server(flags: ["--timeout", "3s"], () => {
    for id in ["2", "3"] { join(id) }

    _ = send("3", "plan 999,1@0 999,0@9000000000000\n")
    robot = open_socket()
    robot.add("hello 1\n{long_plan(0)}")
    wait(1s)
    robot.add(if last_line is :ping | :refused_plan { last_line.text() } else { long_plan(1) })
    start = Clock.now().ms()
    (lost_after, _, _) = tasks.all(
      () => {
        while not send("3", "ping\n").contains("obstacle 1 ") and Clock.now().ms() < start + 5000 {}

        Clock.now().ms() - start
      },
      () => each_tick(start, tick => {
        count = if tick < flood_at { 0 } else { notices }
        _ = send("2", "ping\n" + List.filled_by(count, i => long_plan(4 * tick + i)).join(""))
      }),
      () => each_tick(start, tick => {
        var heard = List<u8>()
        _ = Net.read_some(robot, edit heard, 5000 * appetite)
        if mumbles_at is some(first) and tick >= first { _ = Net.write(robot, " ") }
      }),
    )
    expect 3000 <= lost_after <= 4000
  })
}

fn each_tick(start: Int, act: fn(Int)) {
  for tick in 0..16 {
    _ = tasks.sleep(Duration.from_ms(start + 250 * tick - Clock.now().ms()))
    act(tick)
  }
}

test "a shutdown lets a robot finish reading its notices" {
  with_server(() => {
    robot = held_up_link(:stopped_reading)
    (last_words, _) = tasks.all(
      () => {
        _ = tasks.sleep(1s)
        read_until_closed(robot).utf8_lossy().lines().last_items(1).join("")
      },
      () => send_sigterm(),
    )
    expect last_words == "bye shutting-down"
  })
}

type Errand = plans | resumes | listens

// Robot 1 is due several socketfuls of notices, and the broker is held up after it writes each.
test "however often the broker is held up, a robot that reads promptly gets its reply and stays" (
  errand: Errand,
  held_for: [DelayMs; 8],
  pings_meanwhile: Bool,
) {
  with_server(flags: ["--timeout", "3s"], () => {
    robot = open_socket()
    robot.add("hello 1\n{if errand is :plans { "" } else { long_plan(0) }}")
    others = robots_in_one_aisle(12)
    wait(100ms)
    link = if errand is :resumes { open_socket().into_id() } else { robot.id() }
    link.add(match errand {
      :plans => long_plan(0)
      :resumes => "resume 1\n"
      :listens => "ping\n"
    })

    reply = match errand {
      :plans => "\nok\n"
      :resumes => " kept\n"
      :listens => "\npong\n"
    }

    var heard = List<u8>(), turn = 0
    while not heard.contains(reply) {
      _ = tasks.sleep(10ms)
      stall = Duration.from_ms(held_for[turn % 8])
      scenarios.main_host().pause(stall)
      read_what_has_come(link, edit heard)
      if pings_meanwhile or heard.contains(reply) { link.add("ping\n") }
      _ = tasks.sleep(stall)
      turn += 1
    }

    link.add("plan\n")
    while not heard.contains("error no-steps\n") {
      expect Net.read(link, edit heard, 1 << 16) is :ok(_)
    }

    for other in others { Net.close(other) }
  })
}

test "a plan that's waiting behind others still takes effect if its connection ends" {
  resumes = each(false, true)
  sim.set_max_delay(0ms)
  with_server(() => {
    others = robots_in_one_aisle(10)
    robot = open_socket()
    robot.add("hello 1\n{long_plan(0)}")
    new_socket = open_socket()
    var heard = List<u8>()
    for _ in 0..5 {
      wait(100ms)
      read_what_has_come(robot, edit heard)
      for other in others { read_what_has_come(other, edit heard) }
    }

    // The broker finds all of these at once. The ping puts robot 1's plan behind the others.
    scenarios.main_host().pause(1s)
    for other in others { other.add(long_plan(1) + long_plan(2) + long_plan(3)) }

    robot.add("ping\nplan 1,9@0\n")
    if resumes { new_socket.add("resume 1\n") } else { Net.close(robot) }
    wait(2s)

    join("3")
    word = if resumes { "conflict 1 shared" } else { "obstacle 1" }
    expect send("3", "plan 1,9@0\n") == "{word} 1,9@0..\nok\n"
  })
}
