// Handles one robot's connection.
import net
import shared_state
import tasks
import server/listener
import ./broker_clock { now }
import ./commands
import ./greeting { Admission }
import ./handover
import ./link_tracker { LinkTracker }
import ./links { Link, Replaced }
import ./pacing
import ./patience { Patience, has_line_waiting, look_interval, piece_size }
import ./route { Time }
import ./session
import ./state { Shared }
import ./wire { Command, Goodbye, Refusal }

// More than a socket holds, so only a robot that never stops sending gets this far.
const max_unread = 32 << 20

pub fn options(timeout: Duration) -> listener.Options {
  listener.Options {
    idle_timeout: timeout,
    request_read_timeout: timeout,
    write_timeout: timeout,
    shutdown_timeout: 4s,
    queues_new_callers: false,  // That queue lets a connection start ahead of an older one.
    files_per_connection: 0,
    memory_per_connection: 4 * wire.max_line_size,
  }
}

pub fn handle_connection(edit connection: listener.Connection, started_at: Time) {
  // This comes before any wait, since a greeting may be held up in the network.
  number = LinkTracker.next_number()
  connection.mark_idle()
  line = connection.read_line(wire.max_line_size)
  admission = greeting.admit(line, number) catch failure {
    return connection.send(match failure {
      Refusal(refusal) => wire.refusal_line(refusal)
      Replaced(_) => Goodbye.replaced.line
    })
  }

  // From here on, the listener would time silence from the last byte, and only while it's reading.
  var patience = Patience(replace(edit connection.idle_timeout, forever))
  last_words = serve(edit connection, edit patience, admission, started_at) catch failure {
    match failure {
      session.TooFarBehind(_) => Goodbye.too_far_behind.line
      Replaced(_) => Goodbye.replaced.line
      listener.EndReason(reason) => fail reason
    }
  }

  patience.send(edit connection, [], last_words)
}

// Returns the last line to send. The robot is lost as soon as this ends, unless it has another
// link.
fn serve(
  edit connection: listener.Connection,
  edit patience: Patience,
  take admission: Admission,
  started_at: Time,
) -> Text {
  link = admission.link()
  handover.take_over(link)

  // When the broker last saw that no line was waiting, so the next one may be as old as this.
  // Dating it later would leave the cells where its robot was then out of an obstacle.
  var caught_up_at: Time? = none
  var reply = admission.welcome_line()
  var deferred: Command? = none  // It has been read, and is waiting for the broker to be free.
  loop {
    send_notices(edit connection, edit patience, link, replace(edit reply, "")) catch failure {
      // It can't be answered any more, but it's still following the last plan that it sent.
      if commands.last_move(deferred, unread_input(connection)) is some(command) {
        if commands.needs_lull(command) { pacing.wait_for_lull() }
        _ = commands.run(link, command, caught_up_at, started_at) catch Refusal(_) {}
      }

      fail failure
    }

    {
      command = deferred.take() else {
        connection.mark_idle()
        looked_at = now()
        if not has_line_waiting(edit connection) { caught_up_at = looked_at }
        if patience.is_silent(edit connection) { fail listener.EndReason.idle }
        line = next_line(edit connection, link) else continue
        patience.hear_line()
        wire.parse_command(line)
      }

      if not commands.needs_lull(command) or pacing.give_way() is :lull {
        reply = commands.run(link, command, caught_up_at, started_at)
      } else {
        deferred = command
      }
    } catch Refusal(refusal) {
      reply = wire.refusal_line(refusal)

      // The client may be speaking some other protocol.
      if refusal is :bad_command { return reply }
    }
  }
}

// Returns none if there are notices to send first, the link is replaced or it's time to look again.
fn next_line(edit connection: listener.Connection, link: Link) -> List<u8>? {
  id = link.robot
  look_again_at = Clock.monotonic() + look_interval
  tasks.cancel_when(
    () => connection.read_line_or(wire.max_line_size, state.output_for(id), () => {
      Clock.monotonic() >= look_again_at or has_news(link)
    }),
    () => {
      while tasks.sleep(look_interval) is :woke { state.output_for(id).wake_all() }
    },
  )
}

fn has_news(link: Link) -> Bool {
  shared_state.read(Shared, broker => broker.is_replaced(link) or broker.has_output(link.robot))
}

// What has arrived so far. This doesn't wait for more.
fn unread_input(connection: listener.Connection) -> List<u8> {
  var input = copy connection.buffered()
  while input.size < max_unread and not net.read_would_block(connection.socket) {
    if Net.read(connection.socket, edit input, piece_size) is not :ok(_) { break }
  }

  input
}

// The reply comes last, so a robot that has read it knows of every conflict that its command made.
fn send_notices(
  edit connection: listener.Connection,
  edit patience: Patience,
  link: Link,
  reply: Str,
) {
  if reply.is_empty() and not has_news(link) { return }
  notices = shared_state.change(Shared, (broker, _) => broker.take_output(broker.robot_on(link)))
  handover.write_or_make_way(link, () => patience.send(edit connection, notices, reply))
}

// The listener calls this whenever a connection ends, unless handle_connection returned normally.
pub fn send_goodbye(socket: net.Conn, reason: listener.EndReason) {
  goodbye: Goodbye = match reason {
    :full => :full
    :draining => :shutting_down
    :idle => :silent
    :too_long => :line_too_long
    :stopped(_) | :closed | :aborted => return
  }

  _ = Net.write(socket, goodbye.line)
}
