// The two waits that keep robots from being swamped with notices. One slows each robot's own plans,
// and the other spreads out a crowd that acts at once.
import shared_state
import tasks
import server/listener
import server/rate
import ./links { Link }
import ./state { Shared }

// Each plan is copied to its neighbors, so one robot that replanned nonstop could swamp them.
const plan_pace = rate.Rate { name: "plans", n: 20, per: 1s, burst: 50 }

// This many bytes of notices for one robot have to be sent before any more are made. After hundreds
// of plans in a row, a robot could be too far behind however promptly it read.
const burst_size = 64 << 10

// A plan that comes too soon is delayed. If it were refused, others would be left with an old one.
pub fn keep_to_pace(link: Link) {
  loop {
    // A link that has been passed over mustn't use up the new one's pace.
    id = shared_state.read(Shared, broker => broker.robot_on(link))
    if rate.spend(plan_pace, "{id}", 1) { return }
    delay = Duration.from_ms(rate.remaining(plan_pace, "{id}").wait_ms)
    if tasks.sleep(delay) is not :woke { fail listener.EndReason.draining }
  }
}

// How many notices the other tasks made while this one waited.
pub type Activity = lull | burst

// Sleeps until every other task that's ready has run. After a burst, the caller has to give way
// again before it makes notices. A task that's canceled can't wait, so it always finds a lull.
pub fn give_way() -> Activity {
  before = shared_state.read(Shared, broker => broker.worst_case_notice_bytes)
  if tasks.sleep(0s) is not :woke { return :lull }
  made = shared_state.read(Shared, broker => broker.worst_case_notice_bytes) - before
  if made < burst_size { :lull } else { :burst }
}

pub fn wait_for_lull() {
  loop {
    if give_way() is :lull { return }
  }
}
