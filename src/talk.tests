import server/scenarios { wait, write_bytes }
import ./scenes/scene { long_plan, open_socket, send }

with scenarios

fn main_with(settings: listener.Options, connected: [u32] = []) -> u8 {
  started_at = now()
  with Shared = state.new(500), Connections = connections.Register() {
    for id in connected {
      link = Link { robot: id, number: Connections.open() }
      shared_state.change(Shared, (broker, _) => broker.connect(link, started_at)) catch _ {
        return 1
      }
    }

    has_listened = listener.serve(
      "127.0.0.1",
      8090,
      settings,
      _ => {},
      connection => handle_connection(edit connection, started_at),
      send_goodbye,
    )
    if has_listened { 0 } else { 1 }
  }
}

// Robot 1 has 90 KB of notices to read, of which its socket holds 64 KB. Each second it sends
// `command` and reads `bytes_per_second`. Returns whether its neighbor hears of its loss in 5 s.
fn is_slow_reader_lost(half_sent: Str, command: Str, bytes_per_second: Int) -> Bool {
  slow = open_socket()
  slow.add("hello 1\n{long_plan(0)}{half_sent}")
  _ = send("2", "hello 2\n")
  for start in 0..5 { _ = send("2", long_plan(start)) }

  for _ in 0..5 {
    var notices = List<u8>()
    _ = Net.write(slow, command)
    _ = tasks.limit_waits(10ms, () => Net.read(slow, edit notices, bytes_per_second))
    if send("2", "ping\n").contains("obstacle 1 999,0@9990..\n") { return true }
    wait(1s)
  }

  false
}

test "a robot that reads a trickle is lost though it pings, and one that catches up isn't" {
  (half_sent, command) = each(("", "ping\n"), ("pi", "ng\npi"))
  (bytes_per_second, is_lost) = each((1000, true), (30_000, false))
  scenarios.run(
    () => main_with(options(3s)),
    () => {
      expect is_slow_reader_lost(half_sent, command, bytes_per_second) == is_lost
    },
  )
}

test "a full broker turns a newcomer away, and keeps the robot that it has" {
  scenarios.run(
    () => main_with(listener.Options { ..options(60s), max_connections: 1 }),
    () => {
      expect send("2", "hello 2\n").starts_with("welcome ")
      reply = write_bytes("1", "hello 1\n", 10s)
      expect reply.bytes() == "bye full\n" and reply.is_closed()
      expect send("2", "ping\n") == "pong\n"
    },
  )
}

// Robot 1's first link has no task, so it never makes way.
fn main_with_stuck_link() -> u8 { main_with(options(60s), connected: [1]) }

test "a link that never makes way only holds a welcome up for a second" {
  scenarios.run(main_with_stuck_link, () => {
    expect write_bytes("A", "hello 1\n", 1s).bytes() == "error id-in-use\n"
    start = Clock.monotonic()
    expect write_bytes("B", "resume 1\n", 10s).bytes().starts_with("welcome ")
    expect Clock.monotonic() - start < 1200ms
    expect write_bytes("B", "ping\n", 1s).bytes() == "pong\n"
  })
}
