// One connection's loop, which reads a robot's commands and sends its replies and notices.
import net
import shared_state
import tasks
import server/listener { Connection, EndReason }
import ./broker_clock { now }
import ./commands { SentAfter }
import ./greeting { Admission }
import ./handover
import ./link_tracker { LinkTracker }
import ./links { Link, Replaced }
import ./pacing
import ./patience { Patience, has_line_waiting, look_interval, piece_size }
import ./route { Time }
import ./session
import ./state { Shared }
import ./wire { Command, Goodbye, Refusal }

// More than a socket holds, so only a robot that never stops sending gets this far.
const max_unread = 32 << 20

pub fn options(timeout: Duration) -> listener.Options {
  listener.Options {
    idle_timeout: timeout,
    request_read_timeout: timeout,
    write_timeout: timeout,
    shutdown_timeout: 4s,
    queues_new_callers: false,  // That queue lets a connection start ahead of an older one.
    files_per_connection: 0,
    memory_per_connection: 4 * wire.max_line_size,
  }
}

// What a connection's task keeps once its robot has been let in.
type Conversation { link: Link, patience: Patience, sent_after: SentAfter }

pub fn handle_connection(edit connection: Connection, started_at: Time) {
  // This comes before any wait, since a greeting may be held up in the network.
  number = LinkTracker.next_number()
  connection.mark_idle()
  line = connection.read_line(wire.max_line_size)
  admission = greeting.admit(line, number) catch failure {
    return connection.send(match failure {
      Refusal(refusal) => wire.refusal_line(refusal)
      Replaced(_) => Goodbye.replaced.line
    })
  }

  // From here on, the listener would time silence from the last byte, and only while it's reading.
  timeout = replace(edit connection.idle_timeout, forever)
  var conversation = Conversation {
    link: admission.link(),
    patience: Patience(timeout),
    sent_after: :broker_start(started_at),
  }

  last_words = conversation.serve(edit connection, admission) catch failure {
    match failure {
      session.TooFarBehind(_) => Goodbye.too_far_behind.line
      Replaced(_) => Goodbye.replaced.line
      EndReason(reason) => fail reason
    }
  }

  conversation.patience.send_reply(edit connection, [], last_words)
}

// Returns the last line to send. This drops the admission as it ends, so the robot is lost before
// that line is sent, unless it has another link.
fn Conversation.serve(edit self, edit connection: Connection, take admission: Admission) -> Text {
  handover.take_over(@link)
  @deliver(edit connection, reply: admission.welcome_line())
  loop {
    reply = @run_next_command(edit connection) catch Refusal(refusal) {
      // The client may be speaking some other protocol.
      if refusal is :bad_command { return wire.refusal_line(refusal) }
      wire.refusal_line(refusal)
    }

    @deliver(edit connection, reply: reply)
  }
}

// Waits for a command and for its turn, and returns its reply.
fn Conversation.run_next_command(edit self, edit connection: Connection) -> Text {
  command = @wait_for_command(edit connection)
  if commands.needs_lull(command) {
    while pacing.give_way() is :burst { @deliver(edit connection, waiting: command) }
  }

  commands.run(@link, command, @sent_after)
}

// The robot is sent its notices meanwhile.
fn Conversation.wait_for_command(edit self, edit connection: Connection) -> Command {
  loop {
    connection.mark_idle()
    looked_at = now()
    if not has_line_waiting(edit connection) { @sent_after = :last_empty_look(looked_at) }
    if @patience.is_silent(edit connection) { fail EndReason.idle }
    if wait_for_line(edit connection, @link) is some(line) {
      @patience.hear_line()
      return wire.parse_command(line)
    }

    @deliver(edit connection)
  }
}

// Sends the robot's notices, and then any reply. So one that has read its reply knows of every
// conflict that its command made. `waiting` is a command that has been read but not yet run.
fn Conversation.deliver(
  edit self,
  edit connection: Connection,
  reply: Str? = none,
  waiting: read Command? = none,
) {
  if reply is none and not has_news(@link) { return }
  @send_outbox(edit connection, reply) catch failure {
    // It can't be answered any more, but it's still following the last plan that it sent.
    last_move = commands.last_move(waiting, unread_input(connection))
    if last_move is some(command) { commands.run_unanswered(@link, command, @sent_after) }
    fail failure
  }
}

fn Conversation.send_outbox(edit self, edit connection: Connection, reply: Str?) {
  link = @link
  notices = shared_state.change(Shared, (broker, _) => broker.take_output(broker.robot_on(link)))
  handover.write_or_make_way(link, () => match reply {
    some(line) => @patience.send_reply(edit connection, notices, line)
    none => @patience.send_notices(edit connection, notices)
  })
}

// Returns none if there are notices to send first, the link is replaced or it's time to look again.
fn wait_for_line(edit connection: Connection, link: Link) -> List<u8>? {
  id = link.robot
  look_again_at = Clock.monotonic() + look_interval
  tasks.cancel_when(
    () => connection.read_line_or(wire.max_line_size, state.output_for(id), () => {
      Clock.monotonic() >= look_again_at or has_news(link)
    }),
    () => {
      while tasks.sleep(look_interval) is :woke { state.output_for(id).wake_all() }
    },
  )
}

fn has_news(link: Link) -> Bool {
  shared_state.read(Shared, broker => broker.is_replaced(link) or broker.has_output(link.robot))
}

// What has arrived so far. This doesn't wait for more.
fn unread_input(connection: Connection) -> List<u8> {
  var input = copy connection.buffered()
  while input.size < max_unread and not net.read_would_block(connection.socket) {
    if Net.read(connection.socket, edit input, piece_size) is not :ok(_) { break }
  }

  input
}

// The listener calls this whenever a connection ends, unless handle_connection returned normally.
pub fn send_goodbye(socket: net.Conn, reason: EndReason) {
  goodbye: Goodbye = match reason {
    :full => :full
    :draining => :shutting_down
    :idle => :silent
    :too_long => :line_too_long
    :stopped(_) | :closed | :aborted => return
  }

  _ = Net.write(socket, goodbye.line)
}
