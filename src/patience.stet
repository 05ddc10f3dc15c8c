// How long the broker waits for a robot to send a line, and to read what it's sent. Time that the
// broker spends on other work never counts against the robot.
import net
import runtime
import tasks
import server/listener { Connection, EndReason }

// How often the broker looks at a robot that it's waiting for.
pub const look_interval = 250ms

pub const piece_size = 64 << 10  // for one read or write

// An empty socket takes more than this, so one that takes less was still waiting for its robot.
const least_room = 16 << 10

// `silent_at` is none while the broker has one of the robot's lines to answer.
pub type Patience { timeout: Duration, silent_at: MonotonicTime? = none }

pub fn Patience.new(timeout: Duration) -> Patience { Patience { timeout } }

pub fn Patience.hear_line(edit self) { @silent_at = none }

pub fn Patience.is_silent(self, edit connection: Connection) -> Bool {
  @silent_at is some(time) and Clock.monotonic() >= time and not has_line_waiting(edit connection)
}

// This reads what has arrived, since part of a line doesn't count.
pub fn has_line_waiting(edit connection: Connection) -> Bool {
  while not connection.buffered().has('\n') {
    if connection.buffered_size() >= piece_size or net.read_would_block(connection.socket) {
      return false
    }

    connection.fill_buffer()
  }

  true
}

// Being sent notices doesn't break a robot's silence.
pub fn Patience.send_notices(self, edit connection: Connection, notices: [Frozen<Text>]) {
  _ = @send_batch(edit connection, notices)
}

// A robot may wait for its reply, so its silence starts here, and leaves out the time that the
// broker held that up.
pub fn Patience.send_reply(
  edit self,
  edit connection: Connection,
  notices: [Frozen<Text>],
  reply: Str,
) {
  time_left = @send_batch(edit connection, notices, reply)
  @silent_at = Clock.monotonic() + time_left
}

// The robot has one timeout to read the whole batch, and this returns what's left of it. One that
// reads a trickle would be driving on old notices, with nobody told that it's lost.
fn Patience.send_batch(
  self,
  edit connection: Connection,
  notices: [Frozen<Text>],
  ending: Str = "",
) -> Duration {
  // Robots share an obstacle's line, so each only copies a piece of its notices at a time.
  var piece = "", time_left = @timeout
  for line in notices {
    piece.add(line.value)
    if piece.size >= piece_size {
      @write(edit connection, replace(edit piece, ""), edit time_left)
    }
  }

  @write(edit connection, piece + ending, edit time_left)
  time_left
}

// `Connection.send` wouldn't let the broker look at the robot while its socket is full.
fn Patience.write(self, edit connection: Connection, bytes: [u8], edit time_left: Duration) {
  var sent = write_what_fits(connection, bytes)
  while sent < bytes.size {
    // A goodbye can't follow part of a line, so this always ends in a reset.
    is_silent = @is_silent(edit connection) catch EndReason(_) { true }
    if is_silent or time_left <= 0s or tasks.is_canceled() { fail EndReason.aborted }

    start = Clock.monotonic()
    idle = idle_while(() => { _ = Net.wait_for_any([], [connection.socket]) })
    count = write_what_fits(connection, bytes[sent..])
    sent += count
    was_still_full = sent < bytes.size and count < least_room
    time_left -= if was_still_full { Clock.monotonic() - start } else { idle }
  }
}

fn write_what_fits(connection: Connection, bytes: [u8]) -> Int {
  if bytes.is_empty() { return 0 }
  :sent(count) = Net.write_some(connection.socket, bytes) else fail EndReason.aborted
  count
}

// Waits for `look_interval` at most, and returns how much of that time the broker had nothing to
// do.
pub fn idle_while(wait: fn()) -> Duration {
  before = idle_time()
  tasks.limit_waits(look_interval, wait)
  idle = idle_time() - before

  // A process that's paused counts as idle, but it oversleeps.
  if idle > look_interval + 50ms { 0s } else { idle }
}

fn idle_time() -> Duration {
  1us * (runtime.read(:idle_micros) else panic("the runtime doesn't count idle time"))
}
