// Scenes that need a broker which main's options can't give. The others are in scenes/.
import server/scenarios { write_bytes }
import ./scenes/scene { send }

with scenarios

fn main_with(settings: listener.Options, connected: [u32] = []) -> u8 {
  started_at = now()
  with Shared = state.new(500), Connections = connections.Register() {
    for id in connected {
      link = Link { robot: id, number: Connections.open() }
      shared_state.change(Shared, (broker, _) => broker.connect(link, started_at)) catch _ {
        return 1
      }
    }

    has_listened = listener.serve(
      "127.0.0.1",
      8090,
      settings,
      _ => {},
      connection => handle_connection(edit connection, started_at),
      send_goodbye,
    )
    if has_listened { 0 } else { 1 }
  }
}

test "a full broker turns a newcomer away, and keeps the robot that it has" {
  scenarios.run(
    () => main_with(listener.Options { ..options(60s), max_connections: 1 }),
    () => {
      expect send("2", "hello 2\n").starts_with("welcome ")
      reply = write_bytes("1", "hello 1\n", 10s)
      expect reply.bytes() == "bye full\n" and reply.is_closed()
      expect send("2", "ping\n") == "pong\n"
    },
  )
}

// Robot 1's first link has no task, so it never makes way.
fn main_with_stuck_link() -> u8 { main_with(options(60s), connected: [1]) }

test "a link that never makes way only holds a welcome up for a second" {
  scenarios.run(main_with_stuck_link, () => {
    expect write_bytes("A", "hello 1\n", 1s).bytes() == "error id-in-use\n"
    start = Clock.monotonic()
    expect write_bytes("B", "resume 1\n", 10s).bytes().starts_with("welcome ")
    expect Clock.monotonic() - start < 1200ms
    expect write_bytes("B", "ping\n", 1s).bytes() == "pong\n"
  })
}
