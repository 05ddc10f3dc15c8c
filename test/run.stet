// Runs the built broker on real sockets, with the longest plans and bookings, a warehouse of 500
// robots and a full floor that resumes. losses.stet has the robots that are lost in large numbers.
import net
import random
import tasks
import unix
import ./broker { Broker, with_broker }
import ./client { Robot, catch_up, connect, new_robot, resumed }

const robot_count = 500
const lost_count = 50
const rounds = 10

// A trip of 200 cells on a floor of 200 by 200, along aisles that are four cells apart.
fn random_plan(edit rng: random.Rng) -> Text {
  var x = 4 * rng.below(51), y = 4 * rng.below(51), at = Clock.now().ms()
  var plan = "plan"
  for _ in 0..5 {
    is_across = rng.chance(0.5)
    position = if is_across { x } else { y }
    direction = if position < 40 or (position <= 160 and rng.chance(0.5)) { 1 } else { -1 }
    for _ in 0..40 {
      plan.add(" {x},{y}@{at}")
      if is_across { x += direction } else { y += direction }
      at += 700
    }
  }

  plan
}

fn run_warehouse(port: net.Port) {
  var robots = List.filled_by(robot_count, _ => connect(port))
  start = Clock.monotonic()
  tasks.each(edit robots, (id, robot) => {
    var rng = random.new(u64(id))
    robot.ask("hello {id}", "welcome ")
    for _ in 0..rounds { robot.ask(random_plan(edit rng), "ok") }
  })

  catch_up(edit robots)
  plan_count = robot_count * rounds
  notice_count = robots.sum(robot => robot.notice_count)
  Console.print("{plan_count} plans made {notice_count} notices in {Clock.monotonic() - start}")
  if notice_count == 0 or notice_count > plan_count * robot_count / 10 {
    panic("a plan should reach some robots, but far from all")
  }

  for id, robot in robots {
    for other, _ in robot.known {
      if not robots[other].known.has(id) { panic("{id} knows of {other}, but not the reverse") }
    }
  }

  // Dropping a robot closes its connection.
  robots.truncate(robot_count - lost_count)
  for _ in 0..100 {
    catch_up(edit robots)
    if robots.all(
      robot => robot.known.all((id, word) => (word == "obstacle") == (id >= robots.size))
    ) {
      return
    }

    _ = tasks.sleep(100ms)
  }

  panic("the lost robots didn't become obstacles")
}

// The longest plan, with the widest numbers, against one that meets it in every cell.
fn run_longest_plans(port: net.Port) {
  steps = List.filled_by(1000, i => "{64_536 + i},65535@{9_999_999_999_000 + i}")
  var robots = [4_294_967_294, 4_294_967_295].map(id => new_robot(port, id, steps.join(" ")))
  robots[0].ask("ping", "conflict 4294967295 shared ")
  if robots[0].lines.line().words().count() != 3 + 1000 { panic("a long stretch was cut short") }
}

// The cells that a robot goes round and round.
type Lap = List<(Int, Int)>

fn laps(lap: Lap, ms_per_step: Int, start: Int) -> Text {
  steps = List.filled_by(1000, i => {
    (x, y) = lap[i % lap.size]
    "{x},{3000 + y}@{start + ms_per_step * i}"
  })

  steps.join(" ")
}

// The least time that a plan takes in five tries, with four neighbors. The robots are new each
// time, so that their plans aren't slowed.
fn time_plan(
  port: net.Port,
  edit next_id: Int,
  mine: Lap,
  theirs: Lap,
  ms_per_step: Int,
) -> Duration {
  var robots = List.filled_by(5, i => new_robot(port, next_id + i, laps(theirs, ms_per_step, 0)))
  next_id += robots.size
  times = List.filled_by(5, i => {
    plan = "plan {laps(mine, ms_per_step, i + 1)}"
    catch_up(edit robots)
    start = Clock.monotonic()
    robots[0].ask(plan, "ok")
    Clock.monotonic() - start
  })

  for edit robot in robots { robot.ask("leave", "ok") }

  times.sorted()[0]
}

// Plans that keep coming back to a few cells mustn't hold the broker up much longer than others,
// whether they meet head-on, in one direction or at just one cell, and however many of their steps
// fall within the gap.
fn run_laps(port: net.Port) {
  var next_id = 4000
  aisle = List.filled_by(1000, x => (x, 0))
  straight = time_plan(port, edit next_id, aisle, aisle, 1000)

  shuttle: Lap = [(0, 0), (1, 0)]
  next_shuttle: Lap = [(2, 0), (1, 0)]
  square: Lap = [(0, 0), (1, 0), (1, 1), (0, 1)]
  shapes = [shuttle, square, next_shuttle, square.reversed()]
  for mine in shapes[..2] {
    for theirs in shapes {
      for ms_per_step in [1, 1000] {
        time = time_plan(port, edit next_id, mine, theirs, ms_per_step)
        if time > 10 * straight {
          panic("{mine} against {theirs} took {time}, and a straight plan {straight}")
        }
      }
    }
  }
}

// Robots that are docked along one aisle all book a round trip to one of ten packing stations.
fn run_bookings(port: net.Port) {
  var robots = List.filled_by(300, id => new_robot(port, id, "{id},0@0"))
  start = Clock.now().ms()
  tasks.each(edit robots, (id, robot) => {
    station = 30 * (id * 7 % 10)
    out = List.filled_by((station - id).abs() + 1, i => "{id + i * (station - id).sign()},1")
    cells = ["{id},0"] + out + List.filled(100, "{station},2") + out.reversed() + ["{id},0"]
    steps = List.filled_by(cells.size, i => "{cells[i]}@{start + 10 * i}")
    robot.ask("book 3600000 {steps.join(" ")}", "booked ")
  })

  catch_up(edit robots)
  if robots.any(robot => robot.notice_count > 0) { panic("two bookings conflict") }
  for edit robot in robots { robot.ask("leave", "ok") }
}

// Robots drive down one aisle for most of an hour. A booking fits between any two of them, unless
// it stops near the end, when it has to let them all go first.
fn run_booking_in_traffic(port: net.Port) {
  start = Clock.now().ms() + 600_000
  var robots = List.filled_by(robot_count, i => {
    at = start + 7000 * i
    aisle = List.filled_by(998, x => "{i + 1 + x},1000@{at + 10 * (i + 1 + x)}").join(" ")
    new_robot(port, 1000 + i, "{i + 1},999@{at} {aisle} {i + 998},1001@{at + 10 * (i + 999)}")
  })

  var robot = new_robot(port, 2000, "0,0@0")
  for stop in [0, 5000] {
    steps = List.filled_by(1000, x => {
      at = start + 2100 + 10 * x + if x > 990 { stop } else { 0 }
      if x < 999 { "{x},1000@{at}" } else { "998,999@{at}" }
    })

    as_plan = robot.time("plan {steps.join(" ")}", "ok")
    as_booking = robot.time("book 3600000 {steps.join(" ")}", "booked ")
    Console.print("in traffic, a booking took {as_booking} and a plan {as_plan}")
    if as_booking > 10 * as_plan { panic("a booking took much longer than a plan") }
  }

  for edit other in robots { other.ask("leave", "ok") }
}

// The longest booking, with the widest numbers, comes back whole.
fn run_longest_booking(port: net.Port) {
  steps = List.filled_by(1000, i => "{64_536 + i},65535@{9_999_999_999_000 + i}").join(" ")
  var robot = new_robot(port, 4_294_967_295, "64536,65535@0")
  robot.ask("book 3600000 {steps}", "booked {steps}")
}

// Robots that take turns on one long aisle. None is close to another, but its obstacle would be.
fn queue_for_aisle(port: net.Port) -> List<Robot> {
  List.filled_by(robot_count, i => {
    start = Clock.now().ms() + 20_000 * (i + 1)
    aisle = List.filled_by(998, x => "{i + x},1000@{start + 10 * (x + 1)}").join(" ")
    new_robot(port, 1000 + i, "{i},999@{start} {aisle} {i + 997},1001@{start + 10_000}")
  })
}

// All the robots on a full floor roam at once. Each has the longest plan, and one conflict.
fn run_full_floor(port: net.Port) {
  var old_links = List.filled_by(2000, id => {
    steps = List.filled_by(1000, x => "{x},{id / 2}@{9_999_999_999_000 + x}")
    new_robot(port, id, steps.join(" "))
  })

  var newcomer = connect(port)
  newcomer.ask("resume 5000", "error too-many-robots")

  start = Clock.monotonic()
  var robots = tasks.map_index(2000, max_tasks: 500, id => resumed(port, id))
  Console.print("2000 robots resumed in {Clock.monotonic() - start}")
  for edit old_link in old_links {
    if old_link.last_line() != "bye replaced" {
      panic("an old link wasn't told that it's replaced")
    }
  }

  old_links.clear()
  catch_up(edit robots)
  for id, robot in robots {
    if robot.notice_count != 1 or robot.known.get(id ^ 1) != "conflict" {
      panic("robot {id} should have heard of its one conflict, and nothing else")
    }
  }
}

// A robot stops reading while it's sent 15 MB, and its last plan waits unread behind that.
fn run_resume_past_full_socket(port: net.Port) {
  aisle = List.filled_by(1000, x => (x, 0))
  var old_link = new_robot(port, 0, laps(aisle, 10, 9_000_000_000_000))
  var others = List.filled_by(10, i => new_robot(port, 1 + i, "0,0@0"))
  for edit other in others {
    for round in 0..40 {
      other.ask("plan {laps(aisle, 10, 9_000_000_000_000 + round)}", "ok")
    }

    other.ask("plan 0,0@0", "ok")
  }

  old_link.socket.add("plan 0,0@0\n")
  start = Clock.monotonic()
  var robot = resumed(port, 0)
  if Clock.monotonic() - start > 5s { panic("a welcome waited for a full socket") }
  if robot.known.size != others.size { panic("the old link's last plan was dropped") }

  catch_up(edit others)
  if others.any(other => other.known.get(0) != "conflict") { panic("a resumed robot was lost") }
  robot.ask("leave", "ok")
  for edit other in others { other.ask("leave", "ok") }
}

// Each robot opens two connections back to back, and greets on the second one first. Only the real
// listener might start them out of order.
fn run_late_resumes(port: net.Port) {
  var pairs = List.filled_by(robot_count, i => {
    older = connect(port)
    newer = connect(port)
    newer.socket.add("resume {10_000 + i}\n")
    (older, newer)
  })

  for i, edit pair in pairs {
    pair.1.ask("ping", "welcome ")
    pair.0.ask("resume {10_000 + i}", "bye replaced")
  }
}

fn run_shutdown(broker: Broker) {
  var robots = queue_for_aisle(broker.port)
  catch_up(edit robots)
  stopped = broker.stop()
  if Process.system() is :windows { return }  // There, SIGTERM is a kill.
  if stopped is not :exited(0) { panic("the broker didn't stop cleanly within 4 s") }
  for edit robot in robots {
    if robot.last_line() != "bye shutting-down" { panic("a robot wasn't told of the shutdown") }
  }
}

fn main() {
  with_broker("1G", timeout: 60s, broker => {
    run_bookings(broker.port)
    run_booking_in_traffic(broker.port)
    run_longest_booking(broker.port)
  })

  with_broker("1G", timeout: 60s, broker => run_full_floor(broker.port))
  with_broker("1G", timeout: 60s, broker => {
    run_resume_past_full_socket(broker.port)
    run_late_resumes(broker.port)
    run_warehouse(broker.port)
    run_longest_plans(broker.port)
    run_laps(broker.port)
    run_shutdown(broker)
  })
}
