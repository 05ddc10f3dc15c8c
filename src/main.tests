// These tests run the real main on a simulated network and clock, so a wait takes no time and a
// race can be repeated.
import sim
import tasks
import server/scenarios { checkpoint, send_sigterm, wait, write_bytes_until }
import ./scenes/scene {
  DelayMs, Few, Holdup, Line, drop_connection, expect_last_words, held_up_link, join, join_at,
  long_plan, open_socket, read_until_closed, read_what_has_come, receive, resume_on,
  robots_in_one_aisle, send, with_server,
}

with scenarios

test "a robot stays connected for as long as it pings" {
  with_server(flags: ["--timeout", "3s"], () => {
    join("1")
    for _ in 0..3 {
      wait(2s)
      expect send("1", "ping\n") == "pong\n"
    }

    wait(3s)
    expect_last_words("1", "", "bye silent\n")
  })
}

test "the timeout is 10 seconds unless it's set" {
  with_server(flags: [], () => {
    join("1")
    wait(9500ms)
    expect send("1", "ping\n") == "pong\n"
    wait(10s)
    expect_last_words("1", "", "bye silent\n")
  })
}

test "a shutdown doesn't wait for an idle robot" {
  with_server(() => {
    join("1")
    since = checkpoint()
    send_sigterm()
    expect since.exit_codes() == [0]
    elapsed_ms = checkpoint().at - since.at
    expect elapsed_ms < 1000
    expect receive("1") == "bye shutting-down\n"
  })
}

test "the gap is 2 seconds unless it's set, and can be from 0 to an hour" {
  cases: List<(List<Str>, Int)> = [([], 2000), (["--gap", "0s"], 0), (["--gap", "1h"], 3_600_000)]
  (flags, gap) = each(cases)
  with_server(flags: flags, () => {
    for id in ["1", "2"] { join(id) }

    expect send("1", "plan 0,0@0 1,0@1000\n") == "ok\n"
    expect send("2", "plan 0,1@0 0,0@{1000 + gap}\n")
      == "conflict 1 following 0,0@0..1000 1,0@1000..\nok\n"
    expect send("2", "plan 0,1@0 0,0@{1001 + gap}\n") == "clear 1\nok\n"
  })
}

test "a robot that falls silent is lost, however much it's being sent" {
  with_server(flags: ["--timeout", "3s"], () => {
    for id in ["1", "2"] { join(id) }

    _ = send("1", "plan 4,0@0\n")
    var heard = ""
    for i in 0..4 {
      heard.add(send("2", "plan 4,0@{i}\n"))
      wait(1s)
    }

    expect heard.contains("obstacle 1 4,0@0..\n")
  })
}

test "a robot that stops reading holds nobody up, and is lost" {
  with_server(flags: ["--timeout", "3s"], () => {
    for id in ["1", "2"] { join(id) }

    _ = send("1", long_plan(0))
    var heard = ""
    for start in 0..10 {
      heard = send("2", long_plan(start))
      expect heard.ends_with("ok\n")
    }

    for _ in 0..4 {
      heard.add(send("2", "ping\n"))
      wait(1s)
    }

    expect heard.contains("obstacle 1 999,0@9990..\n")
  })
}

test "a robot that falls 4 MB behind is told so, and is lost along its last plan" {
  t = 1_800_000_000_000
  (last_line, news) = each(
    ("", "obstacle 1 999,0@{t + 9990}..\n"),
    ("plan 999,0@0\n", "conflict 1 shared 999,0@0..\nobstacle 1 999,0@0..\n"),
  )
  with_server(() => {
    join("2")
    slow = open_socket()
    slow.add("hello 1\n")
    wait(100ms)
    slow.add(long_plan(t))

    // Each of these plans sends both robots a notice of 35 KB, and robot 1 reads none of them yet.
    for round in 0..130 { expect send("2", long_plan(t + round)).ends_with("ok\n") }

    slow.add(last_line)
    wait(100ms)
    var heard = read_until_closed(slow)
    expect heard.ends_with("..\nbye too-far-behind\n") and Net.read(slow, edit heard, 1) is :closed
    expect receive("2") == news
  })
}

test "a flood of plans is slowed to 20 a second after the first 50, and none is dropped" {
  with_server(() => {
    join("1")
    since = checkpoint()
    oks = "ok\n".repeat(110)
    reply = write_bytes_until("1", "plan 0,0@0\n".repeat(110), 10s, so_far => so_far.bytes() == oks)
    expect reply.bytes() == oks
    expect 3000 <= checkpoint().at - since.at <= 3200
  })
}

test "a robot that keeps reconnecting has its plans slowed like any other" {
  with_server(() => {
    since = checkpoint()
    oks = "ok\n".repeat(50)
    for _ in 0..4 {
      join("1")
      reply =
        write_bytes_until("1", "plan 0,0@0\n".repeat(50), 10s, so_far => so_far.bytes() == oks)
      expect reply.bytes() == oks
      drop_connection("1")
    }

    expect checkpoint().at - since.at >= 150 * 50
  })
}

// Robot 1 connects again and again, sends a few lines, and closes without reading the replies.
test "however a robot connects, a neighbor hears of 50 of its plans and then 20 a second" (
  pings: Few,
  extra_plans: Few,
  leaves: Bool,
  pause: Few,
) {
  with_server(() => {
    join("2")
    _ = send("2", "plan 0,0@0\n")
    start = Clock.now()
    for round in 0..100 {
      robot = open_socket()
      plans = List.filled_by(1 + extra_plans, i => "plan 0,0@{4 * round + i}\n").join("")
      robot.add("hello 1\n{"ping\n".repeat(pings)}{if leaves { "leave\n" } else { "" }}{plans}")
      Net.close(robot)
      _ = tasks.sleep(5ms + 5ms * pause)
    }

    heard = receive("2").count("conflict 1 ")
    expect 50 < heard <= 50 + (Clock.now() - start).ms() / 50
  })
}

test "bookings, blocked or not, share the pace of plans" {
  with_server(() => {
    for id in ["1", "2"] { join(id) }

    _ = send("2", "plan 1,0@0\n")
    since = checkpoint()
    lines = "plan 0,0@0\nbook 0 0,0@0\nbook 0 0,0@0 1,0@1\n".repeat(40)
    replies = "ok\nbooked 0,0@0\nblocked 1,0\n".repeat(40)
    expect write_bytes_until("1", lines, 10s, so_far => so_far.bytes() == replies).bytes()
      == replies
    expect 3500 <= checkpoint().at - since.at <= 3700
  })
}

test "a robot's pace of plans carries on when it resumes" {
  with_server(() => {
    join("1")
    since = checkpoint()
    oks = "ok\n".repeat(50)
    for round in 0..4 {
      resume_on("link-{round}")
      lines = "plan 0,0@0\n".repeat(50)
      expect write_bytes_until("link-{round}", lines, 10s, so_far => so_far.bytes() == oks).bytes()
        == oks
    }

    expect checkpoint().at - since.at >= 150 * 50
  })
}

test "a shutdown doesn't wait for a robot that's resuming" {
  holdup = each(Holdup.all)
  with_server(() => {
    old_link = held_up_link(holdup)
    robot = open_socket()
    robot.add("resume 1\n")
    wait(20ms)
    since = checkpoint()
    send_sigterm()
    expect read_until_closed(robot).ends_with("\nbye shutting-down\n")
    expect checkpoint().at - since.at < 500
    Net.close(old_link)
    expect since.exit_codes() == [0]
  })
}

fn aisle(start: Int) -> Text {
  "plan {List.filled_by(1000, i => "{100 + i},100@{start + 1000 * i}").join(" ")}\n"
}

fn wait_until(time: Int) { wait(Duration.from_ms(time - Clock.now().ms())) }

test "a silent robot whose socket fills is lost on time" {
  with_server(flags: [], () => {
    t = join_at("1")
    expect send("1", aisle(t)) == "ok\n"
    wait_until(t + 8000)
    join("2")
    for i in 0..20 { _ = send("2", aisle(t + 1500 + i)) }

    _ = send("2", "leave\n")
    wait_until(t + 11_000)
    expect send("2", "plan 101,100@{t + 90_000}\nleave\n").starts_with("obstacle 1 ")

    wait_until(t + 15_000)
    now = join_at("3")
    expect send("3", "book 0 101,101@{now} 101,100@{now + 1000}\n") == "blocked 101,100\n"
  })
}

type Tick = Int where 0 <= it < 12  // of 250 ms

// From `flood_at`, robot 1 is sent `notices` long notices a tick, and reads 5 KB a tick for each of
// `appetite`. From `mumbles_at`, it sends a space each tick, and never ends the line.
test "whatever a silent robot is sent or reads, it's lost one timeout after its last line" (
  last_line: Line,
  flood_at: Tick,
  notices: Few,
  appetite: Few,
  mumbles_at: Tick?,
) {
  with_server(flags: ["--timeout", "3s"], () => {
    for id in ["2", "3"] { join(id) }

    _ = send("3", "plan 999,1@0 999,0@9000000000000\n")
    robot = open_socket()
    robot.add("hello 1\n{long_plan(0)}")
    wait(1s)
    robot.add(if last_line is :ping | :refused_plan { last_line.text() } else { long_plan(1) })
    start = Clock.now().ms()
    (lost_after, _, _) = tasks.all(
      () => {
        while not send("3", "ping\n").contains("obstacle 1 ") and Clock.now().ms() < start + 5000 {}

        Clock.now().ms() - start
      },
      () => each_tick(start, tick => {
        count = if tick < flood_at { 0 } else { notices }
        _ = send("2", "ping\n" + List.filled_by(count, i => long_plan(4 * tick + i)).join(""))
      }),
      () => each_tick(start, tick => {
        var heard = List<u8>()
        _ = Net.read_some(robot, edit heard, 5000 * appetite)
        if mumbles_at is some(first) and tick >= first { _ = Net.write(robot, " ") }
      }),
    )
    expect 3000 <= lost_after <= 4000
  })
}

fn each_tick(start: Int, act: fn(Int)) {
  for tick in 0..16 {
    _ = tasks.sleep(Duration.from_ms(start + 250 * tick - Clock.now().ms()))
    act(tick)
  }
}

test "a shutdown lets a robot finish reading its notices" {
  with_server(() => {
    robot = held_up_link(:stopped_reading)
    (last_words, _) = tasks.all(
      () => {
        _ = tasks.sleep(1s)
        read_until_closed(robot).utf8_lossy().lines().last_items(1).join("")
      },
      () => send_sigterm(),
    )
    expect last_words == "bye shutting-down"
  })
}

type Errand = plans | resumes | listens

// Robot 1 is due several socketfuls of notices, and the broker is held up after it writes each.
test "however often the broker is held up, a robot that reads promptly gets its reply and stays" (
  errand: Errand,
  held_for: [DelayMs; 8],
  pings_meanwhile: Bool,
) {
  with_server(flags: ["--timeout", "3s"], () => {
    robot = open_socket()
    robot.add("hello 1\n{if errand is :plans { "" } else { long_plan(0) }}")
    others = robots_in_one_aisle(12)
    wait(100ms)
    link = if errand is :resumes { open_socket().into_id() } else { robot.id() }
    link.add(match errand {
      :plans => long_plan(0)
      :resumes => "resume 1\n"
      :listens => "ping\n"
    })

    reply = match errand {
      :plans => "\nok\n"
      :resumes => " kept\n"
      :listens => "\npong\n"
    }

    var heard = List<u8>(), turn = 0
    while not heard.contains(reply) {
      _ = tasks.sleep(10ms)
      stall = Duration.from_ms(held_for[turn % 8])
      scenarios.main_host().pause(stall)
      read_what_has_come(link, edit heard)
      if pings_meanwhile or heard.contains(reply) { link.add("ping\n") }
      _ = tasks.sleep(stall)
      turn += 1
    }

    link.add("plan\n")
    while not heard.contains("error no-steps\n") {
      expect Net.read(link, edit heard, 1 << 16) is :ok(_)
    }

    for other in others { Net.close(other) }
  })
}

test "a plan that's waiting behind others still takes effect if its connection ends" {
  resumes = each(false, true)
  sim.set_max_delay(0ms)
  with_server(() => {
    others = robots_in_one_aisle(10)
    robot = open_socket()
    robot.add("hello 1\n{long_plan(0)}")
    new_socket = open_socket()
    var heard = List<u8>()
    for _ in 0..5 {
      wait(100ms)
      read_what_has_come(robot, edit heard)
      for other in others { read_what_has_come(other, edit heard) }
    }

    // The broker finds all of these at once. The ping puts robot 1's plan behind the others.
    scenarios.main_host().pause(1s)
    for other in others { other.add(long_plan(1) + long_plan(2) + long_plan(3)) }

    robot.add("ping\nplan 1,9@0\n")
    if resumes { new_socket.add("resume 1\n") } else { Net.close(robot) }
    wait(2s)

    join("3")
    word = if resumes { "conflict 1 shared" } else { "obstacle 1" }
    expect send("3", "plan 1,9@0\n") == "{word} 1,9@0..\nok\n"
  })
}
