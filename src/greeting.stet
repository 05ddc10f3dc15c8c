// A connection's first line, which says whose it is, and the `welcome` that answers it.
import shared_state
import ./broker_clock { now }
import ./hang_ups { HangUpGuard }
import ./links { Link, Replaced }
import ./pacing
import ./state { Shared }
import ./wire { Refusal }

// A link that has been let in. It's hung up when this is dropped.
pub unique type Admission { guard: HangUpGuard, has_resumed: Bool }

pub fn admit(line: [u8], number: Int) -> Admission fails Refusal | Replaced {
  (id, has_resumed) = match wire.parse_command(line) {
    :hello(robot) => (robot, false)
    :resume(robot) => (robot, true)
    else => fail Refusal.hello_first
  }

  // A robot that's away is given all its notices as it connects.
  while shared_state.read(Shared, broker => broker.is_away(id)) {
    if pacing.give_way() is :lull { break }
  }

  // If the robot's last link has ended, it has to be lost before it can come back.
  hang_ups.retry_now(id)

  link = Link { robot: id, number }
  admission = Admission { guard: HangUpGuard(link), has_resumed }
  shared_state.change(Shared, (broker, tx) => {
    if has_resumed { broker.resume(edit tx, link, now()) } else { broker.connect(link, now()) }
  })

  admission
}

pub fn Admission.link(self) -> Link { @guard.link }

pub fn Admission.welcome_line(self) -> Text {
  if not @has_resumed { return wire.welcome_line(now(), none) }
  wire.welcome_line(now(), shared_state.read(Shared, broker => broker.standing(@link().robot)))
}
