import ./conflict { Conflict }
import ./helpers { stay }

// The longest notices that there are, of about 40 KB for a conflict and 28 KB for an obstacle.
fn long_notice(is_obstacle: Bool) -> Notice {
  t = 9_000_000_000_000
  stays = List.filled_by(1000, i => {
    stay(u16(60_000 + i), 60_000, t + i, if is_obstacle { none } else { t + i + 1 })
  })

  if is_obstacle {
    :obstacle(stays)
  } else {
    :conflict(Conflict { kind: :head_on, stretch: stays })
  }
}

type Before = nothing | took_long_notices | has_short_notices_waiting

test "a robot is never cut off by a notice about each of its neighbors, however long" {
  update = long_notice(each(false, true))
  neighbors = 160
  var session = Session(Lineup(0), 0)
  match each(Before.all) {
    :nothing => {}
    :took_long_notices => {
      for id in 0..neighbors { session.enqueue(Message(u32(id), update)) }

      _ = session.take_output()
    }
    :has_short_notices_waiting => {
      for id in 0..neighbors { session.tell(Message(u32(id), :clear)) }
    }
  }

  for id in 0..neighbors { session.tell(Message(u32(id), update)) }

  expect not session.has_missed_notice
}

// Each round leaves 3 MB out of date, so the robot is only cut off if an earlier round still
// counts.
test "notices that a robot has been sent no longer count against it" {
  message = Message(1, long_notice(false))
  count = (3 << 20) / message.line.value.size
  var session = Session(Lineup(0), 0)
  for _ in 0..3 {
    session.tell(message)
    expect session.backlog == 0
    for _ in 0..count { session.tell(message) }

    expect session.take_output().size == 1 + count
  }
}
