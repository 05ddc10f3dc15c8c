// Finds the earliest timetable on which a robot can drive its steps without a conflict.
import ./conflict { Gap }
import ./floor { Floor }
import ./route { Cell, Plan, Route, Step, Time, Wait, last_time }
import ./traffic
import ./wire { RobotId }

pub type Answer = booked(Plan) | blocked(Cell)

// What a robot asks for, and what the floor is like then.
pub spec data Request { floor: Floor, me: RobotId, plan: Plan, wait: Wait, now: Time, gap: Gap }

// If the robot enters its cells at these times, it reaches cell `i` in time and stays long enough.
spec fn Request.allows(self, times: [Int], i: Int) -> Bool {
  steps = @plan.steps
  0 <= i < steps.size
    and times.size == steps.size
    and times[0] == steps[0].at
    and 0 <= times[i] <= min(steps[i].at + @wait, last_time)
    and if i + 1 < steps.size {
      times[i + 1] >= @now and times[i + 1] - times[i] >= steps[i + 1].at - steps[i].at
    }
}

// These times are a timetable for the first `count` cells, and it's clear up to there.
pub spec fn Request.gets_through(self, times: [Int], count: Int) -> Bool {
  every i in 0..count { @allows(times, i) and @is_clear_at(times, i) }
}

spec fn Request.is_clear_at(self, times: [Int], i: Int) -> Bool {
  0 <= i < min(times.size, @plan.steps.size)
    and @floor.is_open(
      @me,
      @plan.steps[i].cell,
      if i == 0 { min(@now, times[0]) } else { times[i] },
      times.get(i + 1) else last_time,
      @gap,
    )
}

pub spec fn times_of(plan: Plan) -> [Int] { plan.steps.map(step => Int(step.at)) }

// The timetable is clear, and no clear one enters any cell sooner.
pub spec fn Request.is_best(self, timetable: Plan) -> Bool {
  count = @plan.steps.size
  timetable.steps.size == count
    and (every i, step in timetable.steps { step.cell == @plan.steps[i].cell })
    and @gets_through(times_of(timetable), count)
    and every times: List<Int> {
      if @gets_through(times, count) {
        every i, step in timetable.steps { step.at <= times[i] }
      }
    }
}

// Some timetable is clear until cell `i`, but none is clear through it.
pub spec fn Request.is_blocked_at(self, i: Int) -> Bool {
  (any times: List<Int> { @gets_through(times, i) })
    and every times: List<Int> { not @gets_through(times, i + 1) }
}

pub spec fn Request.is_due(self, answer: Answer) -> Bool {
  match answer {
    :booked(timetable) => @is_best(timetable)
    :blocked(cell) => any i in 0..@plan.steps.size {
      @plan.steps[i].cell == cell and @is_blocked_at(i)
    }
  }
}

// `times` has the soonest that any clear timetable could enter each cell. If a stay meets someone,
// it can't end sooner, so it has to begin after they've gone. That makes the stay before it longer,
// so the search goes back a cell. It ends when every stay is clear, or a time can't be put off.
pub fn earliest(floor: Floor, me: RobotId, plan: Plan, wait: Wait, now: Time, gap: Gap) -> Answer {
  claim Request { floor, me, plan, wait, now, gap }.is_due(result)
  claim terminates

  spec request = Request { floor, me, plan, wait, now, gap }
  steps = plan.steps

  // The robot stays in its first cell until now, even if that makes it later than it may be.
  late = max(wait, now - (steps.get(1)?.at else now))
  timelines = traffic.along(floor, me, Route.planned(plan, now), late, gap)
  var times: List<Int> = steps.map(step => Int(step.at))
  var i = 0, furthest = 0, was_put_off = false
  spec var reached = times
  while i < steps.size {
    invariant 0 <= i <= furthest <= steps.size and (furthest < steps.size or i == steps.size)
    invariant times.size == steps.size and times[0] == steps[0].at and (i > 0 or not was_put_off)
    invariant every k, step in steps {
      step.at <= times[k] and (k <= furthest or times[k] == step.at)
    }

    invariant every k, step in steps { k == i or times[k] <= step.at + wait }
    invariant not (was_put_off and i == steps.size)
    invariant request.gets_through(times, if was_put_off { i - 1 } else { i })
    invariant request.gets_through(reached, furthest)
    invariant reached.size == steps.size and every time in reached { 0 <= time <= Int.max_value() }
    invariant request.is_never_beaten(times, min(furthest + 1, steps.size))
    decreases (times.sum(time => max(last_time + 1 - time, 0)), Int(was_put_off), steps.size - i)

    if times[i] > min(steps[i].at + wait, last_time) {
      proof is_blocked(request, reached, furthest)
      return :blocked(steps[furthest].cell)
    }

    leaves = departure(steps, times, i, now)
    free_from = timelines[steps[i].cell].free_from(leaves)
    prove every other: List<Int> {
      if request.gets_through(other, furthest + 1) { leaves <= (other.get(i + 1) else last_time) }
    }

    prove every other: List<Int> {
      if request.gets_through(other, furthest + 1) {
        free_from <= if i == 0 { min(now, other[0]) } else { other[i] }
      }
    }

    if arrival(times, i, now) < free_from {
      if i == 0 {
        proof is_blocked(request, reached, furthest)
        return :blocked(steps[furthest].cell)
      }

      times[i] = free_from
      was_put_off = true
    } else if was_put_off {
      // Going back any sooner would retrace the route for every opening that's too short here.
      i -= 1
      was_put_off = false
    } else {
      if i + 1 < steps.size { times[i + 1] = leaves }
      i += 1
      spec reached = if i > furthest { times } else { reached }
      furthest = max(furthest, i)
    }
  }

  :booked(plan.retimed(times))
}

// No timetable that's clear through `count` cells enters one of them sooner than this.
spec fn Request.is_never_beaten(self, soonest: [Int], count: Int) -> Bool {
  every times: List<Int> {
    if @gets_through(times, count) {
      every i in 0..count { i < soonest.size and soonest[i] <= times[i] }
    }
  }
}

proof fn is_blocked(request: Request, reached: List<Int>, i: Int) {
  require 0 <= i < request.plan.steps.size, request.gets_through(reached, i)
  require every times: List<Int> { not request.gets_through(times, i + 1) }
  claim request.is_due(:blocked(request.plan.steps[i].cell))
}

fn arrival(times: [Int], i: Int, now: Time) -> Int {
  if i == 0 { min(now, times[0]) } else { times[i] }
}

// The soonest that the robot can leave its cell `i`.
fn departure(steps: [Step], times: [Int], i: Int, now: Time) -> Int {
  if i + 1 == steps.size { return last_time }
  max(max(times[i + 1], now), times[i] + steps[i + 1].at - steps[i].at)
}
