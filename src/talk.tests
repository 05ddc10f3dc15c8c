// Scenes that need a broker which main's options can't give. The others are in scenes/.
import sim
import tasks
import server/scenarios { write_bytes }
import ./scenes/scene { send, word_in }

with scenarios

// A link for robot 1 that's there from the start, and has no task of its own.
type OldLink = absent | stuck | late(stretch_ms: Int)

fn main_with(settings: listener.Options, old_link: OldLink = :absent) -> u8 {
  started_at = now()
  with Shared = state.new(500), LinkTracker = link_tracker.LinkTrackerState() {
    link = Link { robot: 1, number: LinkTracker.next_number() }
    if old_link is not :absent {
      shared_state.change(Shared, (broker, _) => broker.connect(link, started_at)) catch _ {
        return 1
      }
    }

    has_listened = listener.serve(
      "127.0.0.1",
      8090,
      settings,
      _ => {},
      connection => handle_connection(edit connection, started_at),
      send_goodbye,
      background: () => {
        if old_link is :late(stretch_ms) { make_way_late(link, stretch_ms) }
      },
    )
    if has_listened { 0 } else { 1 }
  }
}

// Once another link is in line, the broker is busy for 3 s, in stretches of that length, and then
// idle for half a second. Only then does the old link run its last plan and end.
fn make_way_late(link: Link, stretch_ms: Int) {
  _ = state.output_for(link.robot).wait_until(forever, () => handover.is_replaced(link))
  for _ in 0..3000 / stretch_ms {
    Sim.delay(stretch_ms)
    _ = tasks.sleep(0s)
  }

  _ = tasks.sleep(500ms)
  _ = commands.run(link, wire.parse_command("plan 4,0@0"), :last_empty_look(now())) catch _ {
    return
  }

  shared_state.change(Shared, (broker, tx) => broker.hang_up(edit tx, link))
}

test "a full broker turns a newcomer away, and keeps the robot that it has" {
  scenarios.run(
    () => main_with(listener.Options { ..options(60s), max_connections: 1 }),
    () => {
      expect send("2", "hello 2\n").starts_with("welcome ")
      reply = write_bytes("1", "hello 1\n", 10s)
      expect reply.bytes() == "bye full\n" and reply.is_closed()
      expect send("2", "ping\n") == "pong\n"
    },
  )
}

test "a link that never makes way only holds a welcome up for a second" {
  scenarios.run(
    () => main_with(options(60s), :stuck),
    () => {
      expect write_bytes("A", "hello 1\n", 1s).bytes() == "error id-in-use\n"
      start = Clock.monotonic()
      expect write_bytes("B", "resume 1\n", 10s).bytes().starts_with("welcome ")
      expect Clock.monotonic() - start < 1200ms
      expect write_bytes("B", "ping\n", 1s).bytes() == "pong\n"
    },
  )
}

test "a handover's second leaves out the time that the broker is busy" {
  stretch_ms = each(20, 200, 3000)
  scenarios.run(
    () => main_with(options(60s), :late(stretch_ms)),
    () => {
      start = Clock.monotonic()
      expect word_in(write_bytes("B", "resume 1\n", 10s).bytes().utf8_lossy()) == "kept"
      expect 3500ms <= Clock.monotonic() - start <= 3700ms
    },
  )
}
