// Loses many robots at one moment on the built broker, with and without enough memory.
import net
import tasks
import ./broker { with_broker }
import ./client { Robot, greeted, new_robot }
import ./crowd

// An access point fails, and one robot is due 12 MB of obstacles at once.
fn run_mass_loss(port: net.Port) {
  robot_count = 500
  now = Clock.now().ms()
  var others = List.filled_by(robot_count, i => {
    steps = List.filled_by(1000, x => "{x},{2000 + i}@{now + 1000 * x}")
    new_robot(port, 2000 + i, steps.join(" "))
  })

  across = List.filled_by(robot_count, i => "500,{2000 + i}@{now + 2_000_000 + i}")
  var robot = new_robot(port, 3000, across.join(" "))
  others.clear()
  while robot.known.size < robot_count { robot.ask("ping", "pong") }
}

// Fills the broker's memory with plans, and then loses all of their robots at once. Their neighbor
// isn't reading just then, so their obstacles have to fit too.
fn run_short_of_memory(port: net.Port) {
  now = Clock.now().ms()
  across = List.filled_by(1000, y => "500,{y}@{now + 2_000_000 + y}").join(" ")
  var neighbor = new_robot(port, 1000, across)
  var robots = List<Robot>()
  loop {
    id = robots.size
    steps = List.filled_by(1000, x => "{x},{id + 1}@{now + 1000 * x}")
    var robot = greeted(port, id)
    robot.ask("plan {steps.join(" ")}", "")
    reply = robot.lines.line().utf8_lossy()
    if reply == "error out-of-memory" {
      robot.ask("book 0 {steps.join(" ")}", "error out-of-memory")
      break
    }

    if reply != "ok" { panic("unexpected reply: {reply}") }
    robots.push(robot)
  }

  count = robots.size
  if count < 300 { panic("a plan was refused while there was room for it") }
  robots.clear()
  _ = tasks.sleep(2s)
  for _ in 0..100 {
    neighbor.ask("ping", "pong")
    if neighbor.known.size == count { break }
    _ = tasks.sleep(100ms)
  }

  if neighbor.known.size != count { panic("a lost robot didn't become an obstacle") }

  // They can come back, and those that leave make room.
  for id in 0..10 {
    var robot = greeted(port, id)
    robot.ask("leave", "ok")
  }

  _ = new_robot(port, 1001, "0,0@0")
}

// Each robot is due 4 MB of notices, which the broker has to hold until it starts to read.
fn run_resumes_short_of_memory(port: net.Port) {
  plans = List.filled(120, crowd.aisle(Clock.now().ms() + 3_600_000))
  cut_off = crowd.resume_together(port, plans, delay: 4s, settle: 8s)
  if cut_off == 0 { panic("memory was never short") }
}

fn main() {
  with_broker("1G", timeout: 2s, broker => crowd.replan_and_vanish(broker.port, 220))
  with_broker("1G", timeout: 60s, broker => run_mass_loss(broker.port))
  with_broker("150M", timeout: 60s, broker => run_short_of_memory(broker.port))
  with_broker("150M", timeout: 10s, broker => run_resumes_short_of_memory(broker.port))
}
