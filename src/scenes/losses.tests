// What a lost robot's obstacle covers, and how long it stays.
import server/scenarios { close, wait, write_bytes, write_bytes_until }
import ./scene {
  DelayMs, Holdup, Line, ask, begin_holdup, column_after, drop_connection, east, expect_last_words,
  is_welcome, join, join_at, open_socket, read_through_pong, receive, send, slowly_east,
  with_server,
}

with scenarios

// The size doesn't count the newline.
fn ping_of_size(size: Size) -> Text { "ping".pad_end(size) + "\n" }

// Has robot 2 plan to park in 0,0 long after robot 1 was to leave it.
fn is_first_cell_blocked(t: Int) -> Bool {
  send("2", "plan 0,0@{t + 90_000}\n").contains("obstacle 1 0,0@{t}.. 1,0@")
}

type Sign = ping | plan | end_of_ping | hello_and_plan

test "a lost robot blocks what was left of its plan, but not the cells that it had passed" {
  with_server(() => {
    t = join_at("1")
    for id in ["2", "3"] { join(id) }

    expect send("1", slowly_east(t)) == "ok\n"
    expect send("2", "plan 0,1@{t} 0,0@{t + 90_000}\n") == "ok\n"
    expect send("3", "plan 1,1@{t} 1,0@{t + 90_000}\n") == "ok\n"
    wait(12s)
    expect send("1", "ping\n") == "pong\n"

    // It may have stopped at any time since that ping.
    wait(20s)
    drop_connection("1")
    expect receive("2") == ""
    expect receive("3") == "obstacle 1 1,0@{t + 10_000}.. 2,0@{t + 20_000}.. 3,0@{t + 30_000}..\n"
  })
}

test "a robot that's cut off for a bad line is an obstacle" {
  (line, last_words) =
    each(("dance\n", "error bad-command\n"), (ping_of_size(32_769), "bye line-too-long\n"))
  with_server(() => {
    for id in ["1", "2"] { join(id) }

    _ = send("2", "plan 4,0@0\n")
    expect send("1", "plan 4,0@0\n{ping_of_size(32_768)}")
      == "conflict 2 shared 4,0@0..\nok\npong\n"
    expect_last_words("1", line, last_words)
    expect receive("2") == "conflict 1 shared 4,0@0..\nobstacle 1 4,0@0..\n"
  })
}

test "an obstacle meets later plans, and stays until its robot is back with a plan" {
  with_server(() => {
    for id in ["1", "2"] { join(id) }

    _ = send("1", "plan 4,0@0\n")
    drop_connection("1")
    expect send("2", east) == "obstacle 1 4,0@0..\nok\n"

    expect send("1", "hello 1\n")
      .starts_with("conflict 2 shared 3,0@3000..4000 4,0@4000..\nwelcome ")
    expect receive("2") == ""
    expect send("1", "plan 4,1@0\n") == "clear 2\nok\n"
    expect receive("2") == "clear 1\n"
  })
}

test "an obstacle doesn't shrink when its robot comes back and is lost again" {
  with_server(() => {
    t = join_at("1")
    _ = send("1", slowly_east(t))
    drop_connection("1")
    wait(50s)
    join("1")
    expect send("1", "ping\n") == "pong\n"
    drop_connection("1")

    join("2")
    expect send("2", "plan 0,0@{t + 90_000}\n").starts_with("obstacle 1 0,0@{t}.. 1,0@")
  })
}

test "a cell with two obstacles is blocked until both robots have been carried away" {
  with_server(flags: [], () => {
    for id in ["1", "2"] {
      join(id)
      expect send(id, "plan 4,0@0\n").ends_with("ok\n")
      drop_connection(id)
    }

    expect send("A", "hello 1\nleave\n").lines() is ["obstacle 2 4,0@0..", first, "clear 2", "ok"]
      and is_welcome(first)
    t = join_at("3") + 3_600_000
    expect ask(t, "3", "book 0 3,0@+0 4,0@+1000") == "blocked 4,0"
    expect send("B", "hello 2\nleave\n").lines() is [second, "ok"] and is_welcome(second)
    expect ask(t, "3", "book 0 3,0@+0 4,0@+1000") == "booked 3,0@+0 4,0@+1000"
  })
}

// When the robot was last heard.

test "a refused plan doesn't show that a robot kept to its last one" {
  with_server(() => {
    t = join_at("1")
    expect send("1", slowly_east(t)) == "ok\n"
    wait(25s)
    expect send("1", "plan 7,7@0 9,9@1\n") == "error cells-not-adjacent\n"
    drop_connection("1")

    join("2")
    expect send("2", "plan 0,0@{t + 90_000}\n").starts_with("obstacle 1 0,0@{t}.. 1,0@")
  })
}

test "plans that were slowed don't show that a robot kept going after it sent them" {
  with_server(() => {
    t = join_at("1")
    join("2")
    oks = "ok\n".repeat(300)
    reply = write_bytes_until("1", slowly_east(t).repeat(300), 20s, so_far => so_far.bytes() == oks)
    expect reply.bytes() == oks
    drop_connection("1")
    expect is_first_cell_blocked(t)
  })
}

test "a ping that waited behind unread notices counts from when it was sent" {
  pings_again = each(false, true)
  with_server(() => {
    t = join_at("2")
    slow = open_socket()
    steps = List.filled_by(999, x => "{x + 1},0@{t + 10_000 + 1000 * x}").join(" ")
    slow.add("hello 1\nplan 0,0@{t} {steps}\n")
    for round in 0..3 { _ = send("2", "plan 0,0@{t + round} {steps}\n") }

    slow.add("ping\n")
    wait(15s)
    read_through_pong(slow)
    if pings_again {
      wait(100ms)
      slow.add("ping\n")
      read_through_pong(slow)
    }

    slow.add("dance\n")
    wait(100ms)
    expect is_first_cell_blocked(t) == not pings_again
  })
}

test "a ping that waited for a stalled broker doesn't show that a robot kept going" {
  with_server(() => {
    t = join_at("1")
    join("2")
    expect send("1", slowly_east(t)) == "ok\n"
    scenarios.main_host().pause(15s)
    expect write_bytes("1", "ping\n", 20s).bytes() == "pong\n"
    drop_connection("1")
    expect is_first_cell_blocked(t)
  })
}

// The robot's last sign of life is sent `late_by` into a stall, which goes on for `held_for`.
test "an obstacle begins a gap before its robot was last heard, or not much before that" (
  sign: Sign,
  quiet_for: DelayMs,
  late_by: DelayMs,
  held_for: DelayMs,
) {
  with_server(() => {
    t = join_at("2")
    plan = "plan {List.filled_by(300, x => "{x},0@{t + 100 * x}").join(" ")}\n"
    if sign is not :hello_and_plan {
      join("1")
      expect send("1", if sign is :end_of_ping { "{plan}pi" } else { plan }) == "ok\n"
    }

    wait(Duration.from_ms(quiet_for))
    stalled_at = Clock.now().ms()
    scenarios.main_host().pause(Duration.from_ms(late_by + held_for))
    wait(Duration.from_ms(late_by))

    sent_at = Clock.now().ms()
    text = match sign {
      :ping => "ping\n"
      :plan => plan
      :end_of_ping => "ng\n"
      :hello_and_plan => "hello 1\n{plan}"
    }

    reply = if sign is :ping | :end_of_ping { "pong\n" } else { "ok\n" }
    expect write_bytes("1", text, 20s).bytes().ends_with(reply)
    drop_connection("1")

    obstacle = send("2", "plan 299,0@{t + 90_000}\n")
    x = obstacle.strip_prefix("obstacle 1 ")?.cut(',').0.to_int() else panic("no obstacle")
    expect x == 0 or t + 100 * x <= sent_at - 500
    if sign is not :hello_and_plan { expect t + 100 * (x + 1) >= stalled_at - 500 - 250 }
  })
}

// Commands whose replies the robot never read.

test "a robot that's lost before its last plan is answered blocks that plan, not an older one" {
  with_server(() => {
    join("1")
    expect send("1", "plan 0,0@0\n".repeat(100) + "plan 7,7@0\n").starts_with("ok\n")
    close("1")
    wait(10s)

    join("2")
    expect send("2", "plan 7,7@0\n") == "obstacle 1 7,7@0..\nok\n"
  })
}

test "however a connection ends, the robot is where its last whole command put it" (
  lines: [Line; 4],
  holdup: Holdup,
) {
  with_server(flags: ["--timeout", "3s"], () => {
    join("2")
    robot = begin_holdup(holdup, flood_size: 60)

    // The last line is cut short, so it isn't a command.
    robot.add("plan 1,9@0\n{lines.map(line => line.text()).join("")}plan 4,9@0")
    if holdup is not :stopped_reading { Net.close(robot) }
    wait(4s)

    join("3")
    expect send("3", "plan 0,9@0 1,9@1 2,9@2 3,9@3 4,9@4\n")
      == if column_after(lines) is some(x) { "obstacle 1 {x},9@0..\nok\n" } else { "ok\n" }
  })
}

test "a robot that's lost without its booking's reply is an obstacle where it was parked" {
  holdup = each(Holdup.all)
  with_server(flags: ["--timeout", "3s"], () => {
    t = join_at("2")
    robot = begin_holdup(holdup, flood_size: 60)

    robot.add("plan 1,9@0\nbook 60000 1,9@0 2,9@{t - 9000} 3,9@{t - 8000}\n")
    if holdup is not :stopped_reading { Net.close(robot) }
    wait(4s)

    // The broker had given up on the connection before it came to the booking, so that's dropped.
    join("3")
    expect send("3", "plan 1,9@0\n") == "obstacle 1 1,9@0..\nok\n"
  })
}

test "a booking that's accepted but never read leaves an obstacle from its first cell" {
  with_server(flags: ["--timeout", "30s"], () => {
    t = Clock.now().ms()
    robot = open_socket()
    robot.add("hello 1\nplan 0,0@0\n")
    wait(5s)
    robot.add("book 60000 0,0@0 1,0@{t} 2,0@{t + 1000}\n")
    wait(31s)

    join("2")
    heard = send("2", "plan 0,0@0\n")
    expect heard.starts_with("obstacle 1 0,0@0.. 1,0@") and heard.contains(" 2,0@")
  })
}
