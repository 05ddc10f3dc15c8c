// When a robot that sends nothing, or reads too little, is lost.
import tasks
import server/scenarios { wait }
import ./scene {
  DelayMs, Few, Line, expect_last_words, join, join_at, long_plan, open_socket, read_until_closed,
  read_what_has_come, receive, robots_in_one_aisle, send, with_server,
}

with scenarios

type Tick = Int where 0 <= it < 12  // of 250 ms
type Errand = plans | resumes | listens

fn aisle(start: Int) -> Text {
  "plan {List.filled_by(1000, i => "{100 + i},100@{start + 1000 * i}").join(" ")}\n"
}

fn wait_until(time: Int) { wait(Duration.from_ms(time - Clock.now().ms())) }

fn each_tick(start: Int, act: fn(Int)) {
  for tick in 0..16 {
    _ = tasks.sleep(Duration.from_ms(start + 250 * tick - Clock.now().ms()))
    act(tick)
  }
}

// Robot 1 has 90 KB of notices to read, of which its socket holds 64 KB. Each second it sends
// `command` and reads `bytes_per_second`. Returns whether its neighbor hears of its loss in 5 s.
fn is_slow_reader_lost(half_sent: Str, command: Str, bytes_per_second: Int) -> Bool {
  slow = open_socket()
  slow.add("hello 1\n{long_plan(0)}{half_sent}")
  _ = send("2", "hello 2\n")
  for start in 0..5 { _ = send("2", long_plan(start)) }

  for _ in 0..5 {
    var notices = List<u8>()
    _ = Net.write(slow, command)
    _ = tasks.limit_waits(10ms, () => Net.read(slow, edit notices, bytes_per_second))
    if send("2", "ping\n").contains("obstacle 1 999,0@9990..\n") { return true }
    wait(1s)
  }

  false
}

test "a connection that never greets is closed after the timeout" {
  with_server(flags: ["--timeout", "1s"], () => {
    start = Clock.monotonic()
    socket = open_socket()
    expect read_until_closed(socket) == "bye silent\n"
    expect 1s <= Clock.monotonic() - start <= 2s
  })
}

test "a robot stays connected for as long as it pings" {
  with_server(flags: ["--timeout", "3s"], () => {
    join("1")
    for _ in 0..3 {
      wait(2s)
      expect send("1", "ping\n") == "pong\n"
    }

    wait(3s)
    expect_last_words("1", "", "bye silent\n")
  })
}

test "a robot that falls silent is lost, however much it's being sent" {
  with_server(flags: ["--timeout", "3s"], () => {
    for id in ["1", "2"] { join(id) }

    _ = send("1", "plan 4,0@0\n")
    var heard = ""
    for i in 0..4 {
      heard.add(send("2", "plan 4,0@{i}\n"))
      wait(1s)
    }

    expect heard.contains("obstacle 1 4,0@0..\n")
  })
}

test "a silent robot whose socket fills is lost on time" {
  with_server(flags: [], () => {
    t = join_at("1")
    expect send("1", aisle(t)) == "ok\n"
    wait_until(t + 8000)
    join("2")
    for i in 0..20 { _ = send("2", aisle(t + 1500 + i)) }

    _ = send("2", "leave\n")
    wait_until(t + 11_000)
    expect send("2", "plan 101,100@{t + 90_000}\nleave\n").starts_with("obstacle 1 ")

    wait_until(t + 15_000)
    now = join_at("3")
    expect send("3", "book 0 101,101@{now} 101,100@{now + 1000}\n") == "blocked 101,100\n"
  })
}

// From `flood_at`, robot 1 is sent `notices` long notices a tick, and reads 5 KB a tick for each of
// `appetite`. From `mumbles_at`, it sends a space each tick, and never ends the line.
test "whatever a silent robot is sent or reads, it's lost one timeout after its last line" (
  last_line: Line,
  flood_at: Tick,
  notices: Few,
  appetite: Few,
  mumbles_at: Tick?,
) {
  with_server(flags: ["--timeout", "3s"], () => {
    for id in ["2", "3"] { join(id) }

    _ = send("3", "plan 999,1@0 999,0@9000000000000\n")
    robot = open_socket()
    robot.add("hello 1\n{long_plan(0)}")
    wait(1s)
    robot.add(if last_line is :ping | :refused_plan { last_line.text() } else { long_plan(1) })
    start = Clock.now().ms()
    (lost_after, _, _) = tasks.all(
      () => {
        while not send("3", "ping\n").contains("obstacle 1 ") and Clock.now().ms() < start + 5000 {}

        Clock.now().ms() - start
      },
      () => each_tick(start, tick => {
        count = if tick < flood_at { 0 } else { notices }
        _ = send("2", "ping\n" + List.filled_by(count, i => long_plan(4 * tick + i)).join(""))
      }),
      () => each_tick(start, tick => {
        var heard = List<u8>()
        _ = Net.read_some(robot, edit heard, 5000 * appetite)
        if mumbles_at is some(first) and tick >= first { _ = Net.write(robot, " ") }
      }),
    )
    expect 3000 <= lost_after <= 4000
  })
}

test "a robot that stops reading holds nobody up, and is lost" {
  with_server(flags: ["--timeout", "3s"], () => {
    for id in ["1", "2"] { join(id) }

    _ = send("1", long_plan(0))
    var heard = ""
    for start in 0..10 {
      heard = send("2", long_plan(start))
      expect heard.ends_with("ok\n")
    }

    for _ in 0..4 {
      heard.add(send("2", "ping\n"))
      wait(1s)
    }

    expect heard.contains("obstacle 1 999,0@9990..\n")
  })
}

test "a robot that reads a trickle is lost though it pings, and one that catches up isn't" {
  (half_sent, command) = each(("", "ping\n"), ("pi", "ng\npi"))
  (bytes_per_second, is_lost) = each((1000, true), (30_000, false))
  with_server(flags: ["--gap", "500ms", "--timeout", "3s"], () => {
    expect is_slow_reader_lost(half_sent, command, bytes_per_second) == is_lost
  })
}

test "a robot that falls 4 MB behind is told so, and is lost along its last plan" {
  t = 1_800_000_000_000
  (last_line, news) = each(
    ("", "obstacle 1 999,0@{t + 9990}..\n"),
    ("plan 999,0@0\n", "conflict 1 shared 999,0@0..\nobstacle 1 999,0@0..\n"),
  )
  with_server(() => {
    join("2")
    slow = open_socket()
    slow.add("hello 1\n")
    wait(100ms)
    slow.add(long_plan(t))

    // Each of these plans sends both robots a notice of 35 KB, and robot 1 reads none of them yet.
    for round in 0..130 { expect send("2", long_plan(t + round)).ends_with("ok\n") }

    slow.add(last_line)
    wait(100ms)
    var heard = read_until_closed(slow)
    expect heard.ends_with("..\nbye too-far-behind\n") and Net.read(slow, edit heard, 1) is :closed
    expect receive("2") == news
  })
}

// Robot 1 is due several socketfuls of notices, and the broker is held up after it writes each.
test "however often the broker is held up, a robot that reads promptly gets its reply and stays" (
  errand: Errand,
  held_for: [DelayMs; 8],
  pings_meanwhile: Bool,
) {
  with_server(flags: ["--timeout", "3s"], () => {
    robot = open_socket()
    robot.add("hello 1\n{if errand is :plans { "" } else { long_plan(0) }}")
    others = robots_in_one_aisle(12)
    wait(100ms)
    link = if errand is :resumes { open_socket().into_id() } else { robot.id() }
    link.add(match errand {
      :plans => long_plan(0)
      :resumes => "resume 1\n"
      :listens => "ping\n"
    })

    reply = match errand {
      :plans => "\nok\n"
      :resumes => " kept\n"
      :listens => "\npong\n"
    }

    var heard = List<u8>(), turn = 0
    while not heard.contains(reply) {
      _ = tasks.sleep(10ms)
      stall = Duration.from_ms(held_for[turn % 8])
      scenarios.main_host().pause(stall)
      read_what_has_come(link, edit heard)
      if pings_meanwhile or heard.contains(reply) { link.add("ping\n") }
      _ = tasks.sleep(stall)
      turn += 1
    }

    link.add("plan\n")
    while not heard.contains("error no-steps\n") {
      expect Net.read(link, edit heard, 1 << 16) is :ok(_)
    }

    for other in others { Net.close(other) }
  })
}
