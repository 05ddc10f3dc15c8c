// How long the broker waits for a robot to send a line, and to read what it's sent.
import net
import tasks
import server/listener { Connection, EndReason }

// How often the broker looks at a robot that it's waiting for.
pub const look_interval = 250ms

pub const piece_size = 64 << 10  // for one read or write

// `silent_at` is none while the broker has one of the robot's lines to answer.
pub type Patience { timeout: Duration, silent_at: MonotonicTime? = none }

pub fn Patience.new(timeout: Duration) -> Patience { Patience { timeout } }

pub fn Patience.hear_line(edit self) { @silent_at = none }

pub fn Patience.is_silent(self, edit connection: Connection) -> Bool {
  @silent_at is some(time) and Clock.monotonic() >= time and not has_line_waiting(edit connection)
}

// This reads what has arrived, since part of a line doesn't count.
pub fn has_line_waiting(edit connection: Connection) -> Bool {
  while not connection.buffered().has('\n') {
    if connection.buffered_size() >= piece_size or net.read_would_block(connection.socket) {
      return false
    }

    connection.fill_buffer()
  }

  true
}

// The robot has one timeout to read the whole batch. One that reads a trickle would be driving on
// old notices, with nobody told that it's lost.
pub fn Patience.send(edit self, edit connection: Connection, notices: [Frozen<Text>], reply: Str) {
  // Robots share an obstacle's line, so each only copies a piece of its notices at a time.
  var piece = "", time_left = @timeout
  for line in notices {
    piece.add(line.value)
    if piece.size >= piece_size {
      @write(edit connection, replace(edit piece, ""), edit time_left)
    }
  }

  @write(edit connection, piece + reply, edit time_left)
  if not reply.is_empty() { @silent_at = Clock.monotonic() + time_left }
}

// `Connection.send` wouldn't let the broker look at the robot while its socket is full.
fn Patience.write(self, edit connection: Connection, bytes: [u8], edit time_left: Duration) {
  var sent = write_what_fits(connection, bytes)
  while sent < bytes.size {
    // A goodbye can't follow part of a line, so this always ends in a reset.
    is_silent = @is_silent(edit connection) catch EndReason(_) { true }
    if is_silent or time_left <= 0s or tasks.is_canceled() { fail EndReason.aborted }

    start = Clock.monotonic()
    _ = tasks.limit_waits(look_interval, () => Net.wait_for_any([], [connection.socket]))
    sent += write_what_fits(connection, bytes[sent..])
    time_left -= Clock.monotonic() - start
  }
}

fn write_what_fits(connection: Connection, bytes: [u8]) -> Int {
  if bytes.is_empty() { return 0 }
  :sent(count) = Net.write_some(connection.socket, bytes) else fail EndReason.aborted
  count
}
