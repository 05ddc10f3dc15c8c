// A crowd of healthy robots, for the scripts that run the built broker. Each pings once a second,
// and reads all that it's sent.
import net
import streams
import tasks
import ./client { greeted, resumed }

const counted = tasks.Notify.new()

// What the robots wait for each other to have done.
type Event = joined | replanned | heard_obstacle | resumed_or_cut_off | losses_checked

// How often each event has happened, over the whole crowd.
shared port Progress = Tally { add, count }

type Tally { counts: Map<Event, Int> = Map() }

fn Tally.add(edit self, event: Event) {
  @counts.increment(event)
  counted.wake_all()
}

fn Tally.count(self, event: Event) -> Int { @counts.get(event) else 0 }

fn wait_for(event: Event, times: Int = 1) {
  _ = counted.wait_until(forever, () => Progress.count(event) >= times)
}

pub fn aisle(start: Int) -> Text {
  "plan {List.filled_by(1000, i => "{100 + i},100@{start + 1000 * i}").join(" ")}\n"
}

// Waits until each robot with a lower id has had its `ok`.
fn join_in_turn(port: net.Port, id: Int, plan: Str) -> net.Conn {
  wait_for(:joined, times: id)
  socket = net.connect("127.0.0.1", port)
  socket.add("hello {id}\n{plan}")
  socket
}

// Runs `script` for as long as the connection lasts, and passes each line that arrives to `hear`.
// Returns whether the script ran to its end.
fn stay_healthy(socket: net.Conn, script: fn(), hear: concurrent fn([u8])) -> Bool {
  (has_finished, _, _) = tasks.race(
    () => {
      script()
      not tasks.is_canceled()
    },
    () => {
      var lines = streams.LineReader.new_fail_fast(max_line_bytes: 1 << 20)
      while (socket.next_line(edit lines) catch _ { false }) { hear(lines.line()) }
    },
    () => {
      while tasks.sleep(1s) is :woke { _ = Net.write(socket, "ping\n") }
    },
  )
  has_finished
}

// The robots plan one aisle in turn. Then, at one moment, each sends `rounds` more plans for it.
pub fn replan_together(port: net.Port, robot_count: Int, rounds: Size) {
  start = Clock.now().ms() + 3_600_000
  new_plans = List.filled_by(rounds, i => aisle(start + 1000 * (i + 1))).join("")
  with Progress = Tally {} {
    tasks.each_index(robot_count, id => {
      socket = join_in_turn(port, id, aisle(start))
      has_stayed = stay_healthy(
        socket,
        () => {
          wait_for(:joined, times: robot_count)
          _ = Net.write(socket, new_plans)
          wait_for(:replanned, times: robot_count * rounds)
        },
        line => match line.cut(' ').0 {
          "ok" if Progress.count(:joined) < robot_count => Progress.add(:joined)
          "ok" => Progress.add(:replanned)
          "welcome" | "pong" | "conflict" => {}
          else => panic("a healthy robot heard: {line.first_items(40).utf8_lossy()}")
        },
      )
      if not has_stayed { panic("a healthy robot was cut off") }
    })
  }
}

// The robots plan one aisle in turn. Then nine in ten replan at one moment and disconnect, so each
// of the rest is due megabytes of conflicts, and of obstacles that replace them.
pub fn replan_and_vanish(port: net.Port, robot_count: Int) {
  start = Clock.now().ms() + 3_600_000
  new_plan = aisle(start + 1000)
  staying = robot_count.ceil_div(10)
  vanishing = robot_count - staying
  with Progress = Tally {} {
    tasks.each_index(robot_count, id => {
      socket = join_in_turn(port, id, aisle(start))
      stays = id % 10 == 0
      has_stayed = stay_healthy(
        socket,
        () => {
          wait_for(:joined, times: robot_count)
          if stays { wait_for(:heard_obstacle, times: staying * vanishing) }
        },
        line => {
          if line == "ok" { Progress.add(:joined) }
          if stays and line.starts_with("obstacle ") { Progress.add(:heard_obstacle) }
        },
      )
      if not has_stayed { panic("a healthy robot was cut off") }
      if not stays { socket.add(new_plan) }
    })
  }
}

shared port Resumes = Outcomes { record, cut_off }

type Outcomes { is_connected: Map<Int, Bool> = Map() }

// Returns whether this is the robot's first outcome.
fn Outcomes.record(edit self, id: Int, is_connected: Bool) -> Bool {
  is_first = not @is_connected.has(id)
  @is_connected[id] = is_connected
  is_first
}

fn Outcomes.cut_off(self) -> List<Int> { @is_connected.keys().filter(id => not @is_connected[id]) }

// The robots plan in turn. Then all resume at once, leaving their old connections open, and begin
// to read after `delay`. Those that are cut off don't try again, and have to be obstacles once the
// broker has had `settle` to calm down. Returns how many they were.
pub fn resume_together(port: net.Port, plans: [Text], delay: Duration, settle: Duration) -> Int {
  with Progress = Tally {}, Resumes = Outcomes {} {
    (cut_off, _) = tasks.all(
      () => {
        wait_for(:resumed_or_cut_off, times: plans.size)
        _ = tasks.sleep(settle)
        ids = Resumes.cut_off()
        for id in ids { check_is_lost(port, id, plans[id]) }

        Progress.add(:losses_checked)
        ids.size
      },
      () => tasks.each_index(plans.size, id => {
        old_link = join_in_turn(port, id, plans[id])
        _ = stay_healthy(
          old_link,
          () => wait_for(:joined, times: plans.size),
          line => {
            if line.starts_with("error ") { panic("a first plan was refused") }
            if line == "ok" { Progress.add(:joined) }
          },
        )

        socket = net.connect("127.0.0.1", port)
        socket.add("resume {id}\n")
        _ = tasks.sleep(delay)
        has_stayed = stay_healthy(
          socket,
          () => wait_for(:losses_checked),
          line => {
            if line.starts_with("welcome ") and Resumes.record(id, true) {
              Progress.add(:resumed_or_cut_off)
            }
          },
        )

        if not has_stayed and Resumes.record(id, false) { Progress.add(:resumed_or_cut_off) }
        wait_for(:losses_checked)
        Net.close(old_link)
      }),
    )
    cut_off
  }
}

// Another robot that plans the same route is sent its obstacle, and it can come back.
fn check_is_lost(port: net.Port, id: Int, plan: Str) {
  var witness = resumed(port, 1_000_000)
  witness.ask(plan.trim_end(), "ok")
  if witness.known.get(id) != "obstacle" { panic("a robot with no connection isn't an obstacle") }
  witness.ask("leave", "ok")
  _ = greeted(port, id)
}
