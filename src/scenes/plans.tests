// Plans, and the conflicts that robots are told of.
import tasks
import server/scenarios
import ./scene {
  drop_connection, east, expect_last_words, is_welcome, join, notices_about, receive, send,
  with_server,
}

with scenarios

test "a plan is accepted, or refused with the reason" {
  with_server(() => {
    join("1")
    expect send("1", "plan 0,0@0 0,1@1000\n") == "ok\n"
    expect send("1", "plan 65535,65535@9999999999999\n") == "ok\n"
    expect send("1", "plan\n") == "error no-steps\n"
    expect send("1", "plan 0,0@5 0,1@5\n") == "error time-not-rising\n"
    expect send("1", "plan 0,0@0 1,1@1000\n") == "error cells-not-adjacent\n"
    expect send("1", "plan{" 0,0@0".repeat(1001)}\n") == "error too-many-steps\n"
    for step in ["0,0", "0@0", "0,0,0@0", "-1,0@0", "0,65536@0", "0,0@10000000000000", "0,0@"] {
      expect send("1", "plan {step}\n") == "error bad-step\n"
    }
  })
}

test "a refused plan leaves the last one in force" {
  with_server(() => {
    for id in ["1", "2"] { join(id) }

    expect send("1", "plan 4,0@0\nplan 7,7@0 9,9@1\n") == "ok\nerror cells-not-adjacent\n"
    expect send("2", east) == "conflict 1 shared 4,0@0..\nok\n"
  })
}

test "both robots in a swap get the other's stretch, and a bystander gets nothing" {
  with_server(() => {
    for id in ["1", "2", "3"] { join(id) }

    expect send("1", east) == "ok\n"
    expect send("3", "plan 1,1@0 2,1@1000\n") == "ok\n"
    expect send("2", "plan 1,0@0 0,0@1000\n")
      == "conflict 1 swap 0,0@0..1000 1,0@1000..2000 2,0@2000..3000\nok\n"
    expect receive("1") == "conflict 2 swap 1,0@0..1000 0,0@1000..\n"
    expect receive("3") == ""
  })
}

test "a new plan withdraws the conflict that has gone, and leaves the other alone" {
  with_server(() => {
    for id in ["1", "2", "3"] { join(id) }

    _ = send("2", "plan 1,1@0 1,0@2500 1,1@2600\n")
    _ = send("3", "plan 4,0@0\n")
    expect send("1", east)
      == "conflict 2 following 1,1@0..2500 1,0@2500..2600 1,1@2600..\n"
        + "conflict 3 shared 4,0@0..\nok\n"
    expect receive("2") == "conflict 1 following 0,0@0..1000 1,0@1000..2000 2,0@2000..3000\n"
    expect receive("3") == "conflict 1 shared 3,0@3000..4000 4,0@4000..\n"

    expect send("1", "plan 0,0@0 1,0@1000 2,0@1999 3,0@3000 4,0@4000\n") == "clear 2\nok\n"
    expect receive("2") == "clear 1\n"
    expect receive("3") == ""
  })
}

test "a robot that leaves the floor is in nobody's way" {
  with_server(() => {
    for id in ["1", "2"] { join(id) }

    _ = send("1", "plan 4,0@0\n")
    _ = send("2", "plan 4,0@0\n")
    _ = receive("1")
    expect send("1", "leave\n") == "clear 2\nok\n"
    drop_connection("1")
    expect receive("2") == "clear 1\n"
  })
}

test "a robot can leave with no plan, and is known by its id without the leading zeros" {
  with_server(flags: [], () => {
    expect send("A", "hello 007\nleave\nleave\n").strip_suffix("ok\nok\n") is some(rest)
      and is_welcome(rest)
    expect_last_words("B", "hello 7\n", "error id-in-use\n")
    expect send("A", "plan 4,0@0\n") == "ok\n"
    join("2")
    expect send("2", "plan 4,0@0\n") == "conflict 7 shared 4,0@0..\nok\n"
  })
}

test "a notice doesn't wait for the rest of a half-sent line" {
  with_server(() => {
    for id in ["1", "2"] { join(id) }

    expect send("1", "plan 4,0@0\npi") == "ok\n"
    _ = send("2", "plan 4,0@0\n")
    expect receive("1") == "conflict 2 shared 4,0@0..\n"
    expect send("1", "ng\n") == "pong\n"
  })
}

test "robots that enter and leave a cell at once are told the same story of each other" {
  with_server(() => {
    for id in ["0", "1", "2"] { join(id) }

    heard = simulate(only: [], () => tasks.map_index(3, i => {
      send("{i}", "plan 5,5@0\nplan {i},0@0\nplan 6,6@0\n") + receive("{i}")
    }))

    for (a, b) in [(0, 1), (0, 2), (1, 2)] {
      story = notices_about(b, heard[a])
      expect story == notices_about(a, heard[b])
      expect story.last() == "conflict shared 6,6@0.."
    }
  })
}
