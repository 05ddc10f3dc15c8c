// Sees that the state hears of the end of every link, even after a panic or while memory is short.
import shared_state
import tasks
import server/listener
import ./handover { is_replaced }
import ./link_tracker { LinkTracker }
import ./links { Link }
import ./patience { look_interval }
import ./state { Shared }
import ./wire { RobotId }

// However the connection ends, even in a panic, this is dropped, and that runs the cleanup.
pub unique type HangUpGuard { pub readonly link: Link } cleanup hang_up(link)

pub fn HangUpGuard.new(link: Link) -> HangUpGuard {
  LinkTracker.watch(link)
  HangUpGuard { link }
}

fn hang_up(link: Link) {
  // At a shutdown every robot is going, and their obstacles could take a minute to work out.
  if listener.is_draining() and not is_replaced(link) { return }

  // The notices that nobody will read may be holding the memory that a loss needs.
  if shared_state.read(Shared, broker => broker.has_output_only_for(link)) {
    shared_state.change(Shared, (broker, _) => broker.drop_output(link))
  }

  shared_state.change(Shared, (broker, tx) => broker.hang_up(edit tx, link))
  LinkTracker.forget(link)
}

// A hang-up panics if memory is short, so this tries it again until it goes through.
pub fn keep_retrying() {
  while tasks.sleep(look_interval) is :woke {
    for link in LinkTracker.stranded() {
      tasks.isolated(() => hang_up(link)) catch tasks.StopReport(_) {}
      if not tasks.yield_now() { return }
    }
  }
}

pub fn retry_now(robot: RobotId) {
  for link in LinkTracker.stranded() {
    if link.robot == robot { hang_up(link) }
  }
}
