// Finds the earliest timetable on which a robot can drive its steps without a conflict.
import ./conflict { Gap }
import ./floor { Floor }
import ./route { Cell, Plan, Route, Step, Time, Wait, last_time }
import ./traffic
import ./wire { RobotId }

pub type Answer = booked(Plan) | blocked(Cell)

// `times` has the soonest that any clear timetable could enter each cell. If a stay meets someone,
// it can't end sooner, so it has to begin after they've gone. That makes the stay before it longer,
// so the search goes back a cell. It ends when every stay is clear, or a time can't be put off.
pub fn earliest(floor: Floor, me: RobotId, plan: Plan, wait: Wait, now: Time, gap: Gap) -> Answer {
  steps = plan.steps

  // The robot stays in its first cell until now, even if that makes it later than it may be.
  late = max(wait, now - (steps.get(1)?.at else now))
  timelines = traffic.along(floor, me, Route.planned(plan, now), late, gap)
  var times: List<Int> = steps.map(step => Int(step.at))
  var i = 0, furthest = 0, was_put_off = false
  while i < steps.size {
    furthest = max(furthest, i)
    if times[i] > min(steps[i].at + wait, last_time) { return :blocked(steps[furthest].cell) }

    leaves = departure(steps, times, i, now)
    free_from = timelines[steps[i].cell].free_from(leaves)
    if arrival(times, i, now) < free_from {
      if i == 0 { return :blocked(steps[furthest].cell) }
      times[i] = free_from
      was_put_off = true
    } else if was_put_off {
      // Going back any sooner would retrace the route for every opening that's too short here.
      i -= 1
      was_put_off = false
    } else {
      if i + 1 < steps.size { times[i + 1] = leaves }
      i += 1
    }
  }

  timetable = List.filled_by(steps.size, k => Step { cell: steps[k].cell, at: times[k] })
  :booked(Plan(timetable) catch _ { panic("a timetable is a valid plan") })
}

fn arrival(times: [Int], i: Int, now: Time) -> Int {
  if i == 0 { min(now, times[0]) } else { times[i] }
}

// The soonest that the robot can leave its cell `i`.
fn departure(steps: [Step], times: [Int], i: Int, now: Time) -> Int {
  if i + 1 == steps.size { return last_time }
  max(max(times[i + 1], now), times[i] + steps[i + 1].at - steps[i].at)
}
