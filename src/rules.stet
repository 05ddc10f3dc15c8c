// The rules in NOTES.md, for any two routes and then for the whole floor. Nothing here runs.
import ./booking { Answer, Request }
import ./conflict { Gap }
import ./notice
import ./route { Cell, Plan, Route, Stay, Step, Time }
import ./state { State }
import ./wire { RobotId }

spec fn is_in(stay: Stay, cell: Cell, moment: Int) -> Bool {
  stay.cell == cell and stay.from <= moment and if stay.until is some(end) { moment < end }
}

// Wherever the steps that a robot sent put it at some moment, so does its route.
pub proof fn a_route_follows_the_steps_that_were_sent(
  steps: [Step],
  now: Time,
  i: Int,
  moment: Int,
) {
  require 0 <= i < steps.size, steps[i].at <= moment
  require if i + 1 < steps.size { moment < steps[i + 1].at }

  claim if Plan.new(steps) returns plan {
    any stay in Route.planned(plan, now).stays { is_in(stay, steps[i].cell, moment) }
  }
}

// If another robot is in a cell within the gap of when I am, I'm sent that part of its route.
pub proof fn no_near_miss_is_silent(
  mine: Route,
  my_stay: Stay,
  my_moment: Int,
  theirs: Route,
  their_stay: Stay,
  their_moment: Int,
  cell: Cell,
  gap: Gap,
) {
  require mine.stays.has(my_stay), is_in(my_stay, cell, my_moment)
  require theirs.stays.has(their_stay), is_in(their_stay, cell, their_moment)
  require -gap <= my_moment - their_moment <= gap

  claim conflict.find(mine, theirs, gap) is some(found) and found.stretch.has(their_stay)
  claim match notice.about(theirs, mine, gap) {
    :clear => false
    :conflict(found) => found.stretch.has(their_stay)
    :obstacle(stays) => stays.has(their_stay)
  }
}

// The stretch that I'm sent has each stay that's near my route and the one on each side of it, in
// the order that they're driven, and nothing else.
pub proof fn a_stretch_is_whole_and_in_order(mine: Route, theirs: Route, gap: Gap) {
  claim if notice.about(theirs, mine, gap) is :conflict(found) {
    every i, stay in theirs.stays {
      found.stretch.has(stay)
        == (is_near_at(mine, theirs, i - 1, gap)
          or is_near_at(mine, theirs, i, gap)
          or is_near_at(mine, theirs, i + 1, gap))
    }
  }

  claim if notice.about(theirs, mine, gap) is :conflict(found) {
    route.is_in_time_order(found.stretch) and every stay in found.stretch { theirs.stays.has(stay) }
  }
}

spec fn is_near_at(mine: Route, theirs: Route, i: Int, gap: Int) -> Bool {
  0 <= i < theirs.stays.size and conflict.is_near_route(theirs.stays[i], mine, gap)
}

// I'm never told of a shared cell unless we're both in one at the same moment.
pub proof fn a_shared_cell_is_really_shared(mine: Route, theirs: Route, gap: Gap) {
  claim if notice.about(theirs, mine, gap) is :conflict(found) and found.kind == :same_cell {
    any a in theirs.stays {
      any b in mine.stays {
        is_in(a, b.cell, max(a.from, b.from)) and is_in(b, a.cell, max(a.from, b.from))
      }
    }
  }
}

// If we're in one cell at the same moment, I'm never told that one of us only follows the other.
pub proof fn a_collision_is_never_called_following(
  mine: Route,
  my_stay: Stay,
  theirs: Route,
  their_stay: Stay,
  cell: Cell,
  moment: Int,
  gap: Gap,
) {
  require mine.stays.has(my_stay), is_in(my_stay, cell, moment)
  require theirs.stays.has(their_stay), is_in(their_stay, cell, moment)

  claim if notice.about(theirs, mine, gap) is :conflict(found) { found.kind != :following }
}

pub proof fn conflicts_are_mutual(a: Route, b: Route, gap: Gap) {
  claim (conflict.find(a, b, gap) is none) == (conflict.find(b, a, gap) is none)
  claim (notice.about(a, b, gap) is :clear) == (notice.about(b, a, gap) is :clear)
  claim if notice.about(a, b, gap) is :conflict(ours)
      and notice.about(b, a, gap) is :conflict(theirs) {
    ours.kind == theirs.kind
  }

  conflict.kind_is_mutual(a, b, gap)
}

// The plans trade cells at the same instant, so they never hold either of them together.
pub proof fn a_swap_is_a_conflict(
  a: Plan,
  i: Int,
  b: Plan,
  j: Int,
  a_sent: Time,
  b_sent: Time,
  gap: Gap,
) {
  require 1 <= i < a.steps.size, 1 <= j < b.steps.size
  require a.steps[i].cell == b.steps[j - 1].cell, b.steps[j].cell == a.steps[i - 1].cell
  require a.steps[i].at == b.steps[j].at

  claim conflict.find(Route.planned(a, a_sent), Route.planned(b, b_sent), gap)?.kind == :head_on
  claim notice.about(Route.planned(b, b_sent), Route.planned(a, a_sent), gap) is :conflict(found)
    and found.kind == :head_on
}

// A lost robot stops in a cell that it was to be in at or after `since`. If I'm in that cell then,
// or at any later time, I'm told that it's blocked.
pub proof fn nobody_drives_into_a_lost_robot_unwarned(
  lost: Route,
  its_stay: Stay,
  stopped_at: Int,
  since: Int,
  mine: Route,
  my_stay: Stay,
  my_moment: Int,
  cell: Cell,
  gap: Gap,
) {
  require lost.stays.has(its_stay), is_in(its_stay, cell, stopped_at), since <= stopped_at
  require mine.stays.has(my_stay), is_in(my_stay, cell, my_moment), stopped_at <= my_moment

  claim notice.about(lost.obstacle_since(since), mine, gap) is :obstacle(stays)
    and any stay in stays { is_in(stay, cell, my_moment) }
}

// In any state that the broker can be in, what I hold about another robot is the notice that the
// rules above are about.
pub proof fn robots_hold_the_current_notice(broker: State, me: RobotId, other: RobotId) {
  claim if me != other and broker.holds(me, other) is some(held) {
    held == notice.about(
      broker.floor.route_of(other).value,
      broker.floor.route_of(me).value,
      broker.gap,
    )
  }

  claim if broker.holds(me, other) is some(held) {
    (held is not :clear) == (me != other and broker.floor.come_close(me, other, broker.gap))
  }
}

pub proof fn robots_know_of_each_other(broker: State, a: RobotId, b: RobotId) {
  claim if broker.holds(a, b) is some(ours) and broker.holds(b, a) is some(theirs) {
    (ours is :clear) == (theirs is :clear)
  }
}

// `other` is a timetable for the request, in the words of README.md.
spec fn is_timetable(other: Plan, request: Request) -> Bool {
  (asked, steps) = (request.plan.steps, other.steps)
  steps.size == asked.size
    and steps[0].at == asked[0].at
    and (every i, step in steps { step.cell == asked[i].cell })
    and (every i, step in steps { step.at <= asked[i].at + request.wait })
    and (every i in 1..steps.size { steps[i].at >= request.now })
    and every i in 1..steps.size {
      steps[i].at - steps[i - 1].at >= asked[i].at - asked[i - 1].at
    }
}

spec fn meets_nobody(route: Route, request: Request) -> Bool {
  every id: RobotId {
    id == request.me
      or not conflict.come_close(route, request.floor.route_of(id).value, request.gap)
  }
}

// What I'm booked on is a timetable for my steps, and no robot or obstacle conflicts with it.
pub proof fn a_booking_is_a_clear_timetable(request: Request, mine: Plan) {
  require request.is_due(:booked(mine))

  claim is_timetable(mine, request) and meets_nobody(Route.planned(mine, request.now), request)
}

// If any timetable is clear, I'm not blocked, and I enter no cell later than that one does.
pub proof fn nobody_waits_needlessly(request: Request, answer: Answer, other: Plan) {
  require request.is_due(answer), is_timetable(other, request)
  require meets_nobody(Route.planned(other, request.now), request)

  claim answer is :booked(mine) and every i, step in mine.steps { step.at <= other.steps[i].at }

  prove request.gets_through(booking.times_of(other), other.steps.size)
}
