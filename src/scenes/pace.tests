// How plans and bookings are slowed, for one robot and for a crowd.
import sim
import tasks
import server/scenarios { checkpoint, wait, write_bytes_until }
import ./scene {
  Few, drop_connection, join, long_plan, open_socket, read_what_has_come, receive, resume_on,
  robots_in_one_aisle, send, with_server,
}

with scenarios

// Sends all the lines at once, and expects those replies. Returns how many milliseconds they took.
fn time_replies(connection: Str, lines: Str, replies: Str) -> Int {
  since = checkpoint()
  heard = write_bytes_until(connection, lines, 10s, so_far => so_far.bytes() == replies)
  expect heard.bytes() == replies
  checkpoint().at - since.at
}

test "a flood of plans is slowed to 20 a second after the first 50, and none is dropped" {
  with_server(() => {
    join("1")
    expect 3000 <= time_replies("1", "plan 0,0@0\n".repeat(110), "ok\n".repeat(110)) <= 3200
  })
}

test "bookings, blocked or not, share the pace of plans" {
  with_server(() => {
    for id in ["1", "2"] { join(id) }

    _ = send("2", "plan 1,0@0\n")
    lines = "plan 0,0@0\nbook 0 0,0@0\nbook 0 0,0@0 1,0@1\n".repeat(40)
    replies = "ok\nbooked 0,0@0\nblocked 1,0\n".repeat(40)
    expect 3500 <= time_replies("1", lines, replies) <= 3700
  })
}

test "a booking that's refused uses up a turn for not-parked, and none for bad-wait" {
  with_server(flags: [], () => {
    join("1")
    expect time_replies("1", "book soon 1,0@0\n".repeat(109), "error bad-wait\n".repeat(109)) < 500
    lines = "plan 0,0@0\n" + "book 0 1,0@0\n".repeat(109)
    expect 3000 <= time_replies("1", lines, "ok\n" + "error not-parked\n".repeat(109)) <= 3200
  })
}

test "a robot that keeps reconnecting has its plans slowed like any other" {
  with_server(() => {
    since = checkpoint()
    for _ in 0..4 {
      join("1")
      _ = time_replies("1", "plan 0,0@0\n".repeat(50), "ok\n".repeat(50))
      drop_connection("1")
    }

    expect checkpoint().at - since.at >= 150 * 50
  })
}

test "a robot's pace of plans carries on when it resumes" {
  with_server(() => {
    join("1")
    since = checkpoint()
    for round in 0..4 {
      resume_on("link-{round}")
      _ = time_replies("link-{round}", "plan 0,0@0\n".repeat(50), "ok\n".repeat(50))
    }

    expect checkpoint().at - since.at >= 150 * 50
  })
}

// Robot 1 connects again and again, sends a few lines, and closes without reading the replies.
test "however a robot connects, a neighbor hears of 50 of its plans and then 20 a second" (
  pings: Few,
  extra_plans: Few,
  leaves: Bool,
  pause: Few,
) {
  with_server(() => {
    join("2")
    _ = send("2", "plan 0,0@0\n")
    start = Clock.now()
    for round in 0..100 {
      robot = open_socket()
      plans = List.filled_by(1 + extra_plans, i => "plan 0,0@{4 * round + i}\n").join("")
      robot.add("hello 1\n{"ping\n".repeat(pings)}{if leaves { "leave\n" } else { "" }}{plans}")
      Net.close(robot)
      _ = tasks.sleep(5ms + 5ms * pause)
    }

    heard = receive("2").count("conflict 1 ")
    expect 50 < heard <= 50 + (Clock.now() - start).ms() / 50
  })
}

test "a plan that's waiting behind others still takes effect if its connection ends" {
  resumes = each(false, true)
  sim.set_max_delay(0ms)
  with_server(() => {
    others = robots_in_one_aisle(10)
    robot = open_socket()
    robot.add("hello 1\n{long_plan(0)}")
    new_socket = open_socket()
    var heard = List<u8>()
    for _ in 0..5 {
      wait(100ms)
      read_what_has_come(robot, edit heard)
      for other in others { read_what_has_come(other, edit heard) }
    }

    // The broker finds all of these at once. The ping puts robot 1's plan behind the others.
    scenarios.main_host().pause(1s)
    for other in others { other.add(long_plan(1) + long_plan(2) + long_plan(3)) }

    robot.add("ping\nplan 1,9@0\n")
    if resumes { new_socket.add("resume 1\n") } else { Net.close(robot) }
    wait(2s)

    join("3")
    word = if resumes { "conflict 1 shared" } else { "obstacle 1" }
    expect send("3", "plan 1,9@0\n") == "{word} 1,9@0..\nok\n"
  })
}
