// How a robot's old link makes way for one that has sent `resume`.
import shared_state
import tasks
import ./links { Link, Replaced }
import ./pacing
import ./patience { idle_while }
import ./state { Shared }

// An old link makes way well within this, unless its task has failed to or many are in line.
const max_handover = 1s

// How long a link that's being replaced has to finish a write.
const last_write = 100ms

// The new link's side. It waits for the old link to go first, since the robot may be following a
// plan that's still unread there.
pub fn take_over(link: Link) {
  var time_left = max_handover
  while not is_next(link) and time_left > 0s and not tasks.is_canceled() {
    time_left -= idle_while(() => {
      _ = state.output_for(link.robot).wait_until(time_left, () => is_next(link))
    })
  }

  // A link that takes over is given all of its robot's notices.
  if not speaks(link) { pacing.wait_for_lull() }
  shared_state.change(Shared, (broker, tx) => broker.take_over(edit tx, link))
}

// The old link's side. If it's replaced, its write is cut short, so that a full socket can't hold
// up the new one.
pub fn write_or_make_way<E>(link: Link, write: fn() fails E) {
  tasks.cancel_when(write, () => {
    if state.output_for(link.robot).wait_until(forever, () => is_replaced(link)) {
      _ = tasks.sleep(last_write)
    }
  })

  if is_replaced(link) { fail Replaced {} }
}

pub fn is_replaced(link: Link) -> Bool {
  shared_state.read(Shared, broker => broker.is_replaced(link))
}

fn is_next(link: Link) -> Bool {
  not shared_state.read(Shared, broker => broker.is_in_line_behind_another(link))
}

fn speaks(link: Link) -> Bool { shared_state.read(Shared, broker => broker.speaks(link)) }
