// The state that all connections share. A change runs on a draft, so if it fails or panics, the
// state stays as it was and the other connections carry on. Both robots in a conflict get their
// notices in the same change, so one is never told without the other.
part state/links, state/routes, state/outboxes

import shared_state { SharedState, Table, Tx, Visitor }
import tasks
import ./booking { Answer }
import ./conflict { Gap }
import ./floor { Floor }
import ./links { Lineup, Link, Replaced }
import ./notice { Notice }
import ./route { Plan, Route, Stay, Time, Wait }
import ./session { Message, Session, TooFarBehind }
import ./wire { Refusal, RobotId, Standing }

pub shared port Shared = SharedState<State>

type Sessions = Table<RobotId, Session>

// A robot is lost when its last link ends. If it had a route, two things follow:
// - It's *away* until it connects again.
// - Its route is an *obstacle* until it sends `plan` or `leave`, even once it's connected. That's
//   what the protocol's word `lost` means.
//
// What a robot has been told is only kept for proofs, since it follows from the routes.
pub type State {
  pub readonly gap: Gap,
  sessions: Sessions = Table(),
  pub readonly floor: Floor = Floor(),
  away: Table<RobotId, Int> = Table(),  // with the number of the last link to speak for each

  // The bytes of notices that a robot would have been sent so far, had it got the longest about
  // each change of route, and all those for each new link. pacing.stet watches how fast it grows.
  pub readonly worst_case_notice_bytes: Int = 0,
}
  // Each connected robot holds just the notices that it's due, unless it's about to be cut off.
  claim every me: RobotId {
    if @sessions.get(me) is some(mine) and not mine.has_missed_notice {
      every other: RobotId { mine.holds(other) == @floor.due(me, other, @gap) }
    }
  }

  // A robot is sent a notice when what it's due changes, and at no other time.
  claim every method {
    @gap == old @gap and every me: RobotId {
      every other: RobotId {
        is_sent(old @sessions, @sessions, me, other, news(old @floor, @floor, me, other, @gap))
      }
    }
  }

  // The two claims above let off a robot that has missed a notice, so that has to be its own fault.
  claim every method {
    every me: RobotId {
      if @sessions.get(me)?.has_missed_notice == true {
        (old @sessions).get(me) is some(was) and (was.has_missed_notice or was.backlog >= 4 << 20)
      }
    }
  }

  // The robots that are away are those with a route and no session.
  claim every id: RobotId { @away.has(id) == (@floor.has(id) and not @sessions.has(id)) }

  // A link only gets in if it opened after the last one that spoke for its robot. So one that has
  // been replaced or passed over never comes back.
  claim every method {
    every link: Link {
      if @has_link(link) and (old self).last_speaker(link.robot) is some(latest) {
        (old self).has_link(link) or link.number > latest
      }
    }
  }

  // That order is only forgotten once the robot is neither connected nor away.
  claim every method {
    every id: RobotId {
      if (old self).last_speaker(id) is some(was) {
        match @last_speaker(id) {
          some(now) => now >= was
          none => @floor.route_of(id).value.stays.is_empty()
        }
      }
    }
  }

  // Only a link that was already in line takes over a connected robot.
  claim every method {
    every id: RobotId {
      if (old self).links_of(id) is some(was) and @links_of(id) is some(now) {
        now.current == was.current or was.has(now.current)
      }
    }
  }

// What `me` has to be sent about `other`, when the floor goes from `before` to `after`.
spec fn news(before: Floor, after: Floor, me: RobotId, other: RobotId, gap: Int) -> [Notice] {
  claim result.has(:clear)
    == (me != other and before.come_close(me, other, gap) and not after.come_close(me, other, gap))

  due = after.due(me, other, gap)
  if due == before.due(me, other, gap) { [] } else { [due] }
}

// If `me` stays on one link and keeps up, these are all the notices that it's sent about `other`.
spec fn is_sent(
  before: Sessions,
  after: Sessions,
  me: RobotId,
  other: RobotId,
  notices: [Notice],
) -> Bool {
  if before.get(me) is some(was)
      and after.get(me) is some(now)
      and now.links.current == was.links.current
      and not now.has_missed_notice {
    not was.has_missed_notice and now.told_about(other) == was.told_about(other) + notices
  }
}

// This is none unless the robot is connected.
spec fn State.last_heard(self, id: RobotId) -> Time? { @sessions.get(id)?.last_heard }

spec fn State.links_of(self, id: RobotId) -> Lineup? { @sessions.get(id)?.links }

// The link speaks for its robot, or is in line to.
spec fn State.has_link(self, link: Link) -> Bool {
  @links_of(link.robot) is some(mine) and mine.has(link.number)
}

spec fn State.has_same_links(self, was: State, id: RobotId) -> Bool {
  identical(@links_of(id), was.links_of(id))
}

// What `me` knows of `other`. This is none unless it's connected and has missed no notice.
pub spec fn State.holds(self, me: RobotId, other: RobotId) -> Notice? {
  mine = try @sessions.get(me)
  if mine.has_missed_notice { none } else { mine.holds(other) }
}

spec fn State.is_unchanged_for(self, was: State, id: RobotId) -> Bool {
  @floor.agrees_on(was.floor, id)
    and @last_heard(id) == was.last_heard(id)
    and @has_same_links(was, id)
}

spec fn State.changes_only(self, was: State, id: RobotId) -> Bool {
  every other: RobotId { other == id or @is_unchanged_for(was, other) }
}

fn State.visit_tables(edit self, edit visitor: Visitor) {
  claim every id: RobotId { @is_unchanged_for(old self, id) }

  @sessions.visit_with_rows(edit visitor, Session.visit_tables)
  @floor.visit_tables(edit visitor)
  @away.visit(edit visitor)
}

pub fn new(gap: Gap) -> SharedState<State> { shared_state.new(State { gap }, State.visit_tables) }

pub spec fn State.is_connected(self, id: RobotId) -> Bool { @sessions.has(id) }

pub fn State.is_away(self, id: RobotId) -> Bool { @away.has(id) }
