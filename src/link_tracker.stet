// Numbers the connections, and finds those that have ended without the state hearing of it.
import tasks
import ./links { Link }

pub shared port LinkTracker = LinkTrackerState { next_number, watch, forget, stranded }

// A link is watched by its task, so that noticing its end takes no memory.
pub type LinkTrackerState { count: Int = 0, watched: Map<Link, tasks.UnitId> = Map() }

pub fn LinkTrackerState.new() -> LinkTrackerState { LinkTrackerState {} }

pub fn LinkTrackerState.next_number(edit self) -> Int {
  claim result > old @count and @count == result

  @count += 1
  @count
}

pub fn LinkTrackerState.watch(edit self, link: Link) { @watched[link] = tasks.current_unit() }

pub fn LinkTrackerState.forget(edit self, link: Link) { @watched.swap_remove(link) }

// The links that have ended, and have yet to be hung up.
pub fn LinkTrackerState.stranded(self) -> List<Link> {
  @watched.filter_map((link, task) => if task.has_ended() { link } else { none })
}
