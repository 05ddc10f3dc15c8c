// Handles one robot's connection.
import net
import shared_state
import server/listener
import ./route { Time }
import ./state { Shared }
import ./wire { Refusal, RobotId }

pub fn options(timeout: Duration) -> listener.Options {
  listener.Options {
    idle_timeout: timeout,
    request_read_timeout: timeout,
    write_timeout: timeout,
    shutdown_timeout: 4s,
    files_per_connection: 0,
    memory_per_connection: 4 * wire.max_line_size,
  }
}

fn now() -> Time {
  Time.of(Clock.now().ms()) else panic("the clock isn't between 1970 and 2286")
}

// However the connection ends, even in a panic, this is dropped, and that runs the cleanup.
unique type Connected { id: RobotId } cleanup disconnect(id)

fn disconnect(id: RobotId) {
  shared_state.change(Shared, (state, _) => state.disconnect(id))
}

fn connect(line: [u8]) -> Connected fails Refusal {
  :hello(id) = wire.parse_command(line) else fail Refusal.hello_first
  shared_state.change(Shared, (state, _) => state.connect(id))
  Connected { id }
}

pub fn handle_connection(edit connection: listener.Connection) {
  connection.mark_idle()
  greeting = connection.read_line(wire.max_line_size)
  robot = connect(greeting) catch refusal { return connection.send(wire.refusal_line(refusal)) }
  connection.send("welcome {now()}\n")
  loop {
    connection.mark_idle()
    line = connection.read_line(wire.max_line_size)
    reply = run_command(robot.id, line) catch refusal {
      // The client may be speaking some other protocol.
      if refusal is :bad_command { return connection.send(wire.refusal_line(refusal)) }
      wire.refusal_line(refusal)
    }

    connection.send(reply)
  }
}

fn run_command(id: RobotId, line: [u8]) -> Text fails Refusal {
  match wire.parse_command(line) {
    :hello(_) => fail Refusal.already_greeted
    :plan(plan) => {
      shared_state.change(Shared, (state, _) => state.publish(id, plan, now()))
      "ok\n"
    }
    :ping => "pong\n"
  }
}

// The listener calls this whenever a connection ends, unless handle_connection returned normally.
pub fn send_goodbye(socket: net.Conn, reason: listener.EndReason) {
  match reason {
    :full => _ = Net.write(socket, "bye full\n")
    :draining => _ = Net.write(socket, "bye shutting-down\n")
    :idle => _ = Net.write(socket, "bye silent\n")
    :too_long => _ = Net.write(socket, "bye line-too-long\n")
    :stopped(_) | :closed | :aborted => {}
  }
}
