// What each of a welcomed robot's commands does, and its reply.
import shared_state
import server/config
import ./broker_clock { now }
import ./link_tracker { LinkTracker }
import ./links { Link }
import ./pacing
import ./route { Time }
import ./state { Shared, State }
import ./wire { Command, Refusal }

// The earliest that a command may have been sent. That's when the broker last looked and found no
// line waiting, or when it started, if it has yet to find none. Dating a command any later would
// leave the cells where its robot was then out of an obstacle.
pub type SentAfter = last_empty_look(Time) | broker_start(Time)

pub fn run(link: Link, command: Command, sent_after: SentAfter) -> Text {
  // A command only takes effect while its link speaks for the robot.
  claim before State.publish(id: robot) { last State.robot_on(link: link) returned robot }
  claim before State.book(id: robot) { last State.robot_on(link: link) returned robot }
  claim before State.leave(id: robot) { last State.robot_on(link: link) returned robot }
  claim before State.ping(id: robot) { last State.robot_on(link: link) returned robot }

  sent = match sent_after {
    :last_empty_look(time) | :broker_start(time) => time
  }

  match command {
    :hello(_) | :resume(_) => fail Refusal.already_greeted
    :plan(plan) => {
      admit_plan(link)
      shared_state.change(Shared, (broker, tx) => {
        broker.publish(edit tx, broker.robot_on(link), plan, sent, now())
      })

      wire.ok_line
    }
    :book(wait, plan) => {
      admit_plan(link)

      // The floor may be missing an obstacle that there wasn't memory for.
      if not LinkTracker.stranded().is_empty() { fail Refusal.out_of_memory }
      wire.answer_line(shared_state.change(Shared, (broker, tx) => {
        broker.book(edit tx, broker.robot_on(link), plan, wait, sent, now())
      }))
    }
    :leave => {
      shared_state.change(Shared, (broker, tx) => broker.leave(edit tx, broker.robot_on(link)))
      wire.ok_line
    }
    :ping => {
      // One that came right behind `resume` can't be dated, and would undo the old link's last.
      if sent_after is :last_empty_look(_) {
        shared_state.change(Shared, (broker, _) => broker.ping(broker.robot_on(link), sent))
      }

      wire.pong_line
    }
  }
}

// For a link that's ending, and so has no notices to send while it waits.
pub fn run_unanswered(link: Link, command: Command, sent_after: SentAfter) {
  if needs_lull(command) { pacing.wait_for_lull() }
  _ = run(link, command, sent_after) catch Refusal(_) {}
}

// A booking counts as a plan, even if it turns out to be blocked.
fn admit_plan(link: Link) {
  pacing.keep_to_pace(link)
  if not has_memory_for_plan() { fail Refusal.out_of_memory }
}

// Near the limit, the change that announces a lost robot would panic. So this keeps room for every
// connected robot's obstacle, whose line is about as long as its plan's.
fn has_memory_for_plan() -> Bool {
  connected = shared_state.read(Shared, broker => broker.connected_count())
  config.has_memory_for_growth(connected * wire.max_line_size)
}

// These can make a long notice for each of a robot's neighbors.
pub fn needs_lull(command: Command) -> Bool { command is :plan(_) | :book(_, _) }

// The last `plan` or `leave`, out of `first` and the whole lines after it, up to any line that
// would end the connection. A `book` isn't one, since a robot doesn't follow it without the reply.
pub fn last_move(first: Command?, input: [u8]) -> Command? {
  var last: Command? = if first is some(:plan(_) | :leave) { first } else { none }
  end = input.find_last('\n') else return last
  for line in input[..end].split('\n') {
    if line.size > wire.max_line_size { break }
    command = wire.parse_command(line) catch refusal {
      if refusal is :bad_command { break } else { continue }
    }

    if command is :plan(_) | :leave { last = command }
  }

  last
}
