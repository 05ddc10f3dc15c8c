// Bookings: who may book, where a robot waits, and several robots that book at once.
import tasks
import server/scenarios { wait }
import ./scene { ask, drop_connection, join, receive, send, with_three_robots }

with scenarios

test "with nobody in the way, a booking keeps its times and drops its waits" {
  with_three_robots(t => {
    expect ask(t, "1", "book 0 0,0@+0 0,0@+500 1,0@+1000 2,0@+2000")
      == "booked 0,0@+0 1,0@+1000 2,0@+2000"
  })
}

test "a booking waits at a crossing until just after the gap, if it may" {
  with_three_robots(t => {
    expect ask(t, "1", "plan 5,0@+0 5,1@+1000 5,2@+2000") == "ok"
    expect ask(t, "2", "book 2000 3,1@+0 4,1@+1000 5,1@+2000 6,1@+3000") == "blocked 5,1"
    expect ask(t, "2", "book 2001 3,1@+0 4,1@+1000 5,1@+2000 6,1@+3000")
      == "booked 3,1@+0 4,1@+1000 5,1@+4001 6,1@+5001"
    expect receive("1") == "" and receive("2") == ""
  })
}

test "a booking waits outside an aisle that another robot is coming down" {
  (wait, reply) = each(
    (60_000, "booked 0,0@+0 1,0@+9001 2,0@+10001 3,0@+11001 4,0@+12001"),
    (8000, "blocked 2,0"),
  )
  with_three_robots(t => {
    expect ask(t, "1", "plan 3,0@+0 2,0@+5000 1,0@+6000 1,1@+7000") == "ok"
    expect ask(t, "2", "book {wait} 0,0@+0 1,0@+1000 2,0@+2000 3,0@+3000 4,0@+4000") == reply
  })
}

test "a booking crosses ahead of another robot, but waits to park in its way" {
  (steps, reply) = each(
    ("4,1@+0 5,1@+1000 6,1@+2000", "booked 4,1@+0 5,1@+1000 6,1@+2000"),
    ("4,1@+0 5,1@+1000", "booked 4,1@+0 5,1@+23001"),
  )
  with_three_robots(t => {
    expect ask(t, "1", "plan 5,0@+0 5,1@+20000 5,2@+21000") == "ok"
    expect ask(t, "2", "book 60000 {steps}") == reply
  })
}

test "an obstacle blocks a booking, and its robot can't book until it has sent a plan" {
  with_three_robots(t => {
    expect ask(t, "1", "plan 2,0@+0") == "ok"
    drop_connection("1")
    expect ask(t, "2", "plan 0,0@+0") == "ok"
    expect ask(t, "2", "book 3600000 0,0@+0 1,0@+1000 2,0@+2000 3,0@+3000") == "blocked 2,0"
    expect ask(t, "3", "book 0 0,1@+0 0,0@+60000") == "blocked 0,0"
    expect receive("2") == ""

    join("1")
    expect ask(t, "1", "book 0 2,0@+0") == "error not-parked"
    expect ask(t, "1", "plan 2,0@+0") == "ok"
    expect ask(t, "1", "book 0 2,0@+0") == "booked 2,0@+0"
  })
}

test "a booking withdraws the old route's conflicts, and a later plan may still cross it" {
  with_three_robots(t => {
    expect ask(t, "2", "plan 1,0@+0") == "ok"
    expect ask(t, "1", "plan 0,0@+0 1,0@+10000 2,0@+11000").starts_with("conflict 2 shared ")
    expect receive("2").starts_with("conflict 1 shared ")

    expect ask(t, "2", "book 0 1,0@+0 1,1@+1000") == "clear 1\nbooked 1,0@+0 1,1@+1000"
    expect receive("1") == "clear 2\n"

    heard = ask(t, "3", "plan 1,1@+0")
    expect heard.starts_with("conflict 2 shared ") and heard.ends_with("..\nok")
    expect receive("2").starts_with("conflict 3 shared ")
  })
}

test "a booking is refused with the reason, and the connection stays open" {
  with_three_robots(t => {
    expect ask(t, "1", "plan 0,0@+0 1,0@+1000") == "ok"
    expect ask(t, "1", "book 0 0,0@+0") == "error not-parked"
    expect ask(t, "1", "book 0 1,0@+1000") == "error not-parked"
    expect ask(t, "1", "plan 0,0@+0") == "ok"
    expect ask(t, "1", "book 0 1,0@+0") == "error not-parked"
    for line in ["book", "book 0,0@+0", "book -1 0,0@+0", "book 3600001 0,0@+0"] {
      expect ask(t, "1", line) == "error bad-wait"
    }

    expect ask(t, "1", "book 0") == "error no-steps"
    expect ask(t, "1", "book 0 7,7@+0 9,7@+1000") == "error cells-not-adjacent"
    expect ask(t, "1", "book 0 7,7") == "error bad-step"
    expect ask(t, "1", "book 0 7,7@+0 8,7@+0") == "error time-not-rising"
    expect ask(t, "1", "book 0{" 7,7@+0".repeat(1001)}") == "error too-many-steps"
  })
}

test "a booking makes no move in the past, and its obstacle has the cell where it waited" {
  with_three_robots(_ => {
    t = Clock.now().ms() - 10_000
    steps = "0,0@+0 1,0@+1000 2,0@+2000"
    expect ask(t, "1", "plan 0,0@+0") == "ok"
    expect ask(t, "1", "book 1000 {steps}") == "blocked 1,0"

    sent_at = Clock.now().ms()
    reply = ask(t, "1", "book 60000 {steps}")
    now = t + (reply.words().get(2)?.cut('+').1?.to_int() else panic("not booked"))
    expect sent_at <= now <= Clock.now().ms()
    expect reply == "booked 0,0@+0 1,0@+{now - t} 2,0@+{now - t + 1000}"
    wait(20s)
    drop_connection("1")
    expect send("2", "plan 2,0@0\n") == "obstacle 1 0,0@{t}.. 1,0@{now}.. 2,0@{now + 1000}..\nok\n"
  })
}

test "robots that book one crossing at once each get a turn of their own" {
  with_three_robots(t => {
    trips = ["4,5@+0 5,5@+1000 6,5@+2000", "5,4@+0 5,5@+1000 5,6@+2000"]
    expect ask(t, "3", "plan 9,9@+0") == "ok"
    lines = trips.map(trip => "book 60000 {trip}") + ["book 60000 9,9@+0 9,8@+1000"]
    replies = simulate(only: [], () => tasks.map_index(3, i => ask(t, "{i + 1}", lines[i])))
    expect replies[..2].map(reply => reply.words().get(2) else "").sorted()
      == ["5,5@+1000", "5,5@+4001"]
    expect replies[2] == "booked 9,9@+0 9,8@+1000"
    for id in ["1", "2", "3"] { expect receive(id) == "" }
  })
}

test "of several robots that book one parking place at once, one gets it" {
  with_three_robots(t => {
    starts = ["4,5", "5,4", "6,5"]
    replies = simulate(only: [], () => tasks.map_index(3, i => {
      ask(t, "{i + 1}", "book 60000 {starts[i]}@+0 5,5@+1000")
    }))

    expect replies.count(reply => reply.starts_with("booked ")) == 1
    expect replies.count(reply => reply == "blocked 5,5") == 2
    for id in ["1", "2", "3"] { expect receive(id) == "" }
  })
}
