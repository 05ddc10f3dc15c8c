// What a robot keeps when it resumes, and what it's told. handover.tests has its old connections.
import net
import server/scenarios { wait }
import ./scene {
  Holdup, Line, ask, drop_connection, east, expect_last_words, held_up_link, is_welcome, join,
  join_at, notices_about, open_socket, read_through_welcome, receive, resume_on, resume_word, send,
  slowly_east, with_server, with_three_robots, word_in,
}

with scenarios

type Break = roams | closes | times_out | broker_restarts

test "a robot that resumes keeps its plan, and its old connection is closed" {
  with_three_robots(t => {
    expect ask(t, "1", "plan 0,0@+0 1,0@+1000") == "ok"
    resume_on("B")
    expect_last_words("1", "", "bye replaced\n")
    heard = ask(t, "2", "plan 1,0@+0 0,0@+1000")
    expect heard.starts_with("conflict 1 swap ") and heard.ends_with("..\nok")
    expect receive("B").starts_with("conflict 2 swap ")
  })
}

test "a robot that resumes isn't lost when its dead link times out" {
  with_server(flags: ["--timeout", "1s"], () => {
    t = Clock.now().ms() + 3_600_000
    join("1")
    expect ask(t, "1", "plan 3,3@+0") == "ok"
    resume_on("B")
    for _ in 0..15 {
      wait(100ms)
      expect send("B", "ping\n") == "pong\n"
    }

    join("2")
    expect ask(t, "2", "plan 3,3@+0").lines() is [conflict, "ok"]
      and conflict.starts_with("conflict 1 shared ")
  })
}

test "a robot that resumes is still parked" {
  with_three_robots(t => {
    expect ask(t, "1", "plan 0,0@+0") == "ok"
    resume_on("B")
    expect ask(t, "B", "book 0 0,0@+0 1,0@+1000") == "booked 0,0@+0 1,0@+1000"
  })
}

test "resume does what hello does if the robot isn't connected" {
  with_three_robots(t => {
    expect is_welcome(send("B", "resume 7\n"))
    expect ask(t, "1", "plan 2,0@+0") == "ok"
    drop_connection("1")
    resume_on("C")
    expect ask(t, "C", "book 0 2,0@+0") == "error not-parked"
  })
}

test "a robot that resumes is told its conflicts and obstacles again, and nobody else hears of it" {
  with_server(() => {
    for id in ["1", "2", "3"] { join(id) }

    _ = send("2", "plan 4,0@0\n")
    _ = send("3", "plan 0,0@0\n")
    drop_connection("3")
    notices = "conflict 2 shared 4,0@0..\nobstacle 3 0,0@0..\n"
    expect send("1", east) == "{notices}ok\n"
    _ = receive("2")

    expect send("B", "resume 1\n").strip_prefix(notices) is some(rest) and is_welcome(rest)
    drop_connection("1")
    wait(20s)
    expect receive("2") == ""
    expect send("B", "leave\n") == "clear 2\nclear 3\nok\n"
  })
}

// The old link's last ping is in cell 1,0, and the robot was to be in 2,0 when it resumes.
test "a robot that's lost after it resumes is an obstacle from its last ping on either link" {
  (greeting, later, x) =
    each(("resume 1\n", "", 1), ("resume 1\nping\n", "", 1), ("resume 1\n", "ping\n", 2))
  with_server(() => {
    t = join_at("1")
    expect send("1", slowly_east(t)) == "ok\n"
    wait(12s)
    expect send("1", "ping\n") == "pong\n"
    wait(10s)
    expect send("B", greeting).starts_with("welcome ")
    _ = send("B", later)
    drop_connection("B")

    join("2")
    expect send("2", "plan 3,0@{t + 90_000}\n").starts_with("obstacle 1 {x},0@{t + 10_000 * x}.. ")
  })
}

test "a robot that missed its booking's reply and resumes still leaves an obstacle where it was" {
  with_server(() => {
    t = Clock.now().ms()
    old_link = open_socket()
    old_link.add("hello 1\nplan 0,0@0\n")
    wait(5s)
    old_link.add("book 60000 0,0@0 1,0@{t} 2,0@{t + 1000}\n")
    wait(20s)
    resume_on("B")
    drop_connection("B")

    join("2")
    heard = send("2", "plan 0,0@0\n")
    expect heard.starts_with("obstacle 1 0,0@0.. 1,0@") and heard.contains(" 2,0@")
  })
}

test "a robot that resumes is told when it has no plan, and then that its plan was kept" {
  with_server(flags: [], () => {
    t = Clock.now().ms() + 3_600_000
    for connection in ["A", "B"] { expect resume_word(connection) == "none" }

    expect ask(t, "B", "plan 3,3@+0") == "ok"
    expect resume_word("C") == "kept"
    expect send("D", "hello 2\n").words().list() is ["welcome", _]
  })
}

test "a robot that resumes is told that it's lost, until it sends a plan" {
  with_server(flags: [], () => {
    t = join_at("1") + 3_600_000
    expect ask(t, "1", "plan 3,3@+0") == "ok"
    drop_connection("1")
    expect resume_word("B") == "lost"
    expect send("B", "ping\n") == "pong\n"
    expect resume_word("C") == "lost"
    expect ask(t, "C", "plan 3,3@+0") == "ok"
    expect resume_word("D") == "kept"
    expect send("D", "leave\n") == "ok\n"
    expect resume_word("E") == "none"
  })
}

test "whatever came before, a welcome's word is what a neighbor then finds on the floor" (
  holdup: Holdup,
  rounds: [([Line; 2], Break); 3],
) {
  with_server(flags: ["--timeout", "3s"], () => {
    var robot = held_up_link(holdup), old_links = List<net.Conn>()
    robot.add("plan 1,9@0\n")
    for (lines, interruption) in rounds {
      robot.add(lines.map(line => line.text()).join(""))
      wait(50ms)
      match interruption {
        :roams => {}
        :closes => Net.close(robot)
        :times_out => wait(12s)
        :broker_restarts => {
          scenarios.kill()
          scenarios.start([])
        }
      }

      old_links.push(replace(edit robot, open_socket()))
      robot.add("resume 1\n")
      expected = match word_in(read_through_welcome(robot)) {
        "kept" => "conflict"
        "lost" => "obstacle"
        "none" => "nothing"
        else => panic("an unknown word")
      }

      // A reset can discard the lines that were waiting, and leave the robot on an earlier plan.
      join("3")
      heard = send("3", "plan 0,0@0\nplan 999,0@0\nplan 1,9@0 2,9@1 3,9@2\nleave\n")
      expect (notices_about(1, heard).first() else "nothing").starts_with(expected)
      drop_connection("3")
    }
  })
}
