// The state that all connections share. A change runs on a draft, so if it fails or panics, the
// state stays as it was and the other connections carry on. Both robots in a conflict get their
// notices in the same change, so one is never told without the other.
part state/links, state/routes

import shared_state { SharedState, Table, Tx, Visitor }
import tasks
import ./booking { Answer }
import ./conflict { Gap }
import ./floor { Floor }
import ./links { Lineup, Link, Replaced }
import ./notice { Notice }
import ./route { Plan, Route, Stay, Time, Wait }
import ./session { Message, Session, TooFarBehind }
import ./wire { Refusal, RobotId, Standing }

const output_added = tasks.Notify.new()

pub shared port Shared = SharedState<State>

type Sessions = Table<RobotId, Session>

// A robot is lost when its last link ends. If it had a route, two things follow:
// - It's *away* until it connects again.
// - Its route is an *obstacle* until it sends `plan` or `leave`, even once it's connected. That's
//   what the protocol's word `lost` means.
//
// What a robot has been told is only kept for proofs, since it follows from the routes.
pub type State {
  pub readonly gap: Gap,
  sessions: Sessions = Table(),
  pub readonly floor: Floor = Floor(),
  away: Table<RobotId, Int> = Table(),  // with the number of the last link to speak for each

  // The bytes of notices that a robot would have been sent so far, had it got the longest about
  // each change of route, and all those for each new link. pacing.stet watches how fast it grows.
  pub readonly worst_case_notice_bytes: Int = 0,
}
  // Each connected robot holds just the notices that it's due, unless it's about to be cut off.
  claim every me: RobotId {
    if @sessions.get(me) is some(mine) and not mine.has_missed_notice {
      every other: RobotId { mine.holds(other) == @floor.due(me, other, @gap) }
    }
  }

  // A robot is sent a notice when what it's due changes, and at no other time.
  claim every method {
    @gap == old @gap and every me: RobotId {
      every other: RobotId {
        is_sent(old @sessions, @sessions, me, other, news(old @floor, @floor, me, other, @gap))
      }
    }
  }

  // The two claims above let off a robot that has missed a notice, so that has to be its own fault.
  claim every method {
    every me: RobotId {
      if @sessions.get(me)?.has_missed_notice == true {
        (old @sessions).get(me) is some(was) and (was.has_missed_notice or was.backlog >= 4 << 20)
      }
    }
  }

  // The robots that are away are those with a route and no session.
  claim every id: RobotId { @away.has(id) == (@floor.has(id) and not @sessions.has(id)) }

  // A link only gets in if it opened after the last one that spoke for its robot. So one that has
  // been replaced or passed over never comes back.
  claim every method {
    every link: Link {
      if @has_link(link) and (old self).last_speaker(link.robot) is some(latest) {
        (old self).has_link(link) or link.number > latest
      }
    }
  }

  // That order is only forgotten once the robot is neither connected nor away.
  claim every method {
    every id: RobotId {
      if (old self).last_speaker(id) is some(was) {
        match @last_speaker(id) {
          some(now) => now >= was
          none => @floor.route_of(id).value.stays.is_empty()
        }
      }
    }
  }

  // Only a link that was already in line takes over a connected robot.
  claim every method {
    every id: RobotId {
      if (old self).links_of(id) is some(was) and @links_of(id) is some(now) {
        now.current == was.current or was.has(now.current)
      }
    }
  }

// What `me` has to be sent about `other`, when the floor goes from `before` to `after`.
spec fn news(before: Floor, after: Floor, me: RobotId, other: RobotId, gap: Int) -> [Notice] {
  claim result.has(:clear)
    == (me != other and before.come_close(me, other, gap) and not after.come_close(me, other, gap))

  due = after.due(me, other, gap)
  if due == before.due(me, other, gap) { [] } else { [due] }
}

// If `me` stays on one link and keeps up, these are all the notices that it's sent about `other`.
spec fn is_sent(
  before: Sessions,
  after: Sessions,
  me: RobotId,
  other: RobotId,
  notices: [Notice],
) -> Bool {
  if before.get(me) is some(was)
      and after.get(me) is some(now)
      and now.links.current == was.links.current
      and not now.has_missed_notice {
    not was.has_missed_notice and now.told_about(other) == was.told_about(other) + notices
  }
}

// This is none unless the robot is connected.
spec fn State.last_heard(self, id: RobotId) -> Time? { @sessions.get(id)?.last_heard }

spec fn State.links_of(self, id: RobotId) -> Lineup? { @sessions.get(id)?.links }

// The link speaks for its robot, or is in line to.
spec fn State.has_link(self, link: Link) -> Bool {
  @links_of(link.robot) is some(mine) and mine.has(link.number)
}

spec fn State.has_same_links(self, was: State, id: RobotId) -> Bool {
  identical(@links_of(id), was.links_of(id))
}

// What `me` knows of `other`. This is none unless it's connected and has missed no notice.
pub spec fn State.holds(self, me: RobotId, other: RobotId) -> Notice? {
  mine = try @sessions.get(me)
  if mine.has_missed_notice { none } else { mine.holds(other) }
}

spec fn State.is_unchanged_for(self, was: State, id: RobotId) -> Bool {
  @floor.agrees_on(was.floor, id)
    and @last_heard(id) == was.last_heard(id)
    and @has_same_links(was, id)
}

spec fn State.changes_only(self, was: State, id: RobotId) -> Bool {
  every other: RobotId { other == id or @is_unchanged_for(was, other) }
}

fn State.visit_tables(edit self, edit visitor: Visitor) {
  claim every id: RobotId { @is_unchanged_for(old self, id) }

  @sessions.visit_with_rows(edit visitor, Session.visit_tables)
  @floor.visit_tables(edit visitor)
  @away.visit(edit visitor)
}

pub fn new(gap: Gap) -> SharedState<State> { shared_state.new(State { gap }, State.visit_tables) }

pub spec fn State.is_connected(self, id: RobotId) -> Bool { @sessions.has(id) }

pub fn State.is_away(self, id: RobotId) -> Bool { @away.has(id) }

// On a new link a robot holds no notices, so it's sent all that it's due.
fn State.new_session(self, id: RobotId, lineup: Lineup, last_heard: Time) -> Session {
  claim identical(result.links, lineup) and result.last_heard == last_heard
  claim not result.has_missed_notice
  claim every other: RobotId { result.holds(other) == @floor.due(id, other, @gap) }

  var joined = Session(lineup, last_heard)
  mine = @floor.route_of(id)
  others = @floor.robots_near(mine.value, @gap).keys().sorted()
  for i, other in others {
    invariant every done: RobotId {
      joined.holds(done) == if others[..i].has(done) { @floor.due(id, done, @gap) } else { :clear }
    }

    if other == id { continue }
    known = notice.about(@floor.route_of(other).value, mine.value, @gap)
    if known is not :clear { joined.answer(Message(other, known)) }
  }

  joined
}

// Every change to a route goes through here.
fn State.replace_route(edit self, edit tx: Tx, id: RobotId, take route: Route) {
  // Only a connected robot comes onto the floor or leaves it.
  proved require @is_connected(id) or @floor.has(id) == not route.stays.is_empty()
  claim @floor.has_route(id, old route)
  claim every other: RobotId { other == id or @floor.agrees_on(old @floor, other) }
  claim every robot: RobotId { @last_heard(robot) == (old self).last_heard(robot) }
  claim every robot: RobotId { @has_same_links(old self, robot) }

  before = @floor.route_of(id)
  @floor.set_route(id, route)
  after = @floor.route_of(id)

  nearby = @floor.robots_near(before.value, @gap).union(@floor.robots_near(after.value, @gap))
  others = nearby.keys().sorted()
  is_connected = @sessions.has(id)
  var last_told: Message? = none, longest = 0
  for i, other in others {
    invariant every me: RobotId {
      is_undisturbed(old @sessions, @sessions, me, id, others[..i])
    }

    invariant last_told is none or last_told?.subject == id
    invariant every me: RobotId {
      every subject: RobotId {
        is_done = (me == id and others[..i].has(subject)) or (subject == id and others[..i].has(me))
        sent = if is_done { news(old @floor, @floor, me, subject, @gap) } else { [] }
        is_sent(old @sessions, @sessions, me, subject, sent)
      }
    }

    // Each robot comes up once, so neither of the pair has had its notice yet.
    prove not others[..i].has(other)
    prove every robot: RobotId {
      others[..i + 1].has(robot) == (others[..i].has(robot) or robot == other)
    }

    if other == id { continue }
    theirs = @floor.route_of(other)
    prove @floor.agrees_on(old @floor, other)
    spec at_start = @sessions
    if is_connected
        and notice.update_for_mover(before.value, after.value, theirs.value, @gap) is some(update) {
      @sessions.at_to_edit(id).answer(Message(other, update))
    }

    // The mover has had its notice, and nothing else has been sent.
    prove every me: RobotId {
      every subject: RobotId {
        sent = if me == id and subject == other {
          news(old @floor, @floor, id, other, @gap)
        } else {
          []
        }

        is_sent(at_start, @sessions, me, subject, sent)
      }
    }

    if not @sessions.has(other) { continue }
    update = notice.update_for_other(before.value, after.value, theirs.value, @gap) else continue

    // An obstacle's line is long and the same for everyone, and many robots can be lost at once.
    message = if last_told is some(told) and told.notice == update {
      told
    } else {
      Message(id, update)
    }

    prove news(old @floor, @floor, other, id, @gap) == [message.notice]
    @sessions.at_to_edit(other).tell(message)
    tx.wake_all(output_for(other))
    longest = max(longest, message.size())
    last_told = message
  }

  @worst_case_notice_bytes += longest
  prove every robot: RobotId { others.has(robot) == nearby.has(robot) }
  proof only_neighbors_get_news(old @floor, @floor, id, nearby, @gap)
}

// Robot `id` has moved, and the robots in `done` have been told. That connects or loses nobody, and
// `me` only misses its notice if it was already far behind.
spec fn is_undisturbed(
  before: Sessions,
  after: Sessions,
  me: RobotId,
  id: RobotId,
  done: [RobotId],
) -> Bool {
  was = before.get(me) else return not after.has(me)
  now = after.get(me) else return false
  if me != id and not done.has(me) { return identical(now, was) }
  now.last_heard == was.last_heard
    and identical(now.links, was.links)
    and (now.has_missed_notice == was.has_missed_notice or (me != id and was.backlog >= 4 << 20))
}

// When robot `id` moves, the only news is between it and the robots near its old or its new route.
proof fn only_neighbors_get_news(
  before: Floor,
  after: Floor,
  id: RobotId,
  nearby: Set<RobotId>,
  gap: Gap,
) {
  require every other: RobotId { other == id or after.agrees_on(before, other) }
  require every other: RobotId {
    other == id
      or nearby.has(other)
      or not (before.come_close(id, other, gap) or after.come_close(id, other, gap))
  }

  claim every me: RobotId {
    every subject: RobotId {
      (me == id and nearby.has(subject))
        or (subject == id and nearby.has(me))
        or news(before, after, me, subject, gap).is_empty()
    }
  }
}

// What a robot's tasks wait on, for `has_output` or a change to its links.
pub fn output_for(id: RobotId) -> tasks.Notify { output_added.derive(id) }

pub fn State.has_output(self, id: RobotId) -> Bool { @sessions.at(id).has_output() }

pub fn State.take_output(edit self, id: RobotId) -> List<Frozen<Text>> fails TooFarBehind {
  claim fails == ((old @sessions).get(id)?.has_missed_notice == true)
  claim every robot: RobotId { @is_unchanged_for(old self, robot) }

  @sessions.at_to_edit(id).take_output()
}

// Whether the robot has an outbox with lines in it, which none of its other links will send.
pub fn State.has_output_only_for(self, link: Link) -> Bool {
  mine = @sessions.get(link.robot) else return false
  mine.has_output() and (mine.links.current == link.number or not mine.links.is_open)
}

pub fn State.drop_output(edit self, link: Link) {
  require @has_output_only_for(link)
  claim every robot: RobotId { @is_unchanged_for(old self, robot) }

  _ = @sessions.at_to_edit(link.robot).empty_outbox()
}
