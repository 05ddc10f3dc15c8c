// Putting the notices that robots are due in their outboxes, and taking them out.
part of state

const output_added = tasks.Notify.new()

// On a new link a robot holds no notices, so it's sent all that it's due.
fn State.new_session(self, id: RobotId, lineup: Lineup, last_heard: Time) -> Session {
  claim identical(result.links, lineup) and result.last_heard == last_heard
  claim not result.has_missed_notice
  claim every other: RobotId { result.holds(other) == @floor.due(id, other, @gap) }

  var joined = Session(lineup, last_heard)
  mine = @floor.route_of(id)
  others = @floor.robots_near(mine.value, @gap).keys().sorted()
  for i, other in others {
    invariant every done: RobotId {
      joined.holds(done) == if others[..i].has(done) { @floor.due(id, done, @gap) } else { :clear }
    }

    if other == id { continue }
    known = notice.about(@floor.route_of(other).value, mine.value, @gap)
    if known is not :clear { joined.enqueue(Message(other, known)) }
  }

  joined
}

// Every change to a route goes through here.
fn State.replace_route(edit self, edit tx: Tx, id: RobotId, take route: Route) {
  // Only a connected robot comes onto the floor or leaves it.
  proved require @is_connected(id) or @floor.has(id) == not route.stays.is_empty()
  claim @floor.has_route(id, old route)
  claim every other: RobotId { other == id or @floor.agrees_on(old @floor, other) }
  claim every robot: RobotId { @last_heard(robot) == (old self).last_heard(robot) }
  claim every robot: RobotId { @has_same_links(old self, robot) }

  before = @floor.route_of(id)
  @floor.set_route(id, route)
  after = @floor.route_of(id)

  nearby = @floor.robots_near(before.value, @gap).union(@floor.robots_near(after.value, @gap))
  others = nearby.keys().sorted()
  is_connected = @sessions.has(id)
  var last_told: Message? = none, longest = 0
  for i, other in others {
    invariant every me: RobotId {
      is_undisturbed(old @sessions, @sessions, me, id, others[..i])
    }

    invariant last_told is none or last_told?.subject == id
    invariant every me: RobotId {
      every subject: RobotId {
        is_done = (me == id and others[..i].has(subject)) or (subject == id and others[..i].has(me))
        sent = if is_done { news(old @floor, @floor, me, subject, @gap) } else { [] }
        is_sent(old @sessions, @sessions, me, subject, sent)
      }
    }

    // Each robot comes up once, so neither of the pair has had its notice yet.
    prove not others[..i].has(other)
    prove every robot: RobotId {
      others[..i + 1].has(robot) == (others[..i].has(robot) or robot == other)
    }

    if other == id { continue }
    theirs = @floor.route_of(other)
    prove @floor.agrees_on(old @floor, other)
    spec at_start = @sessions
    if is_connected
        and notice.update_for_mover(before.value, after.value, theirs.value, @gap) is some(update) {
      @sessions.at_to_edit(id).enqueue(Message(other, update))
    }

    // The mover has had its notice, and nothing else has been sent.
    prove every me: RobotId {
      every subject: RobotId {
        sent = if me == id and subject == other {
          news(old @floor, @floor, id, other, @gap)
        } else {
          []
        }

        is_sent(at_start, @sessions, me, subject, sent)
      }
    }

    if not @sessions.has(other) { continue }
    update = notice.update_for_other(before.value, after.value, theirs.value, @gap) else continue

    // An obstacle's line is long and the same for everyone, and many robots can be lost at once.
    message = if last_told is some(told) and told.notice == update {
      told
    } else {
      Message(id, update)
    }

    prove news(old @floor, @floor, other, id, @gap) == [message.notice]
    @sessions.at_to_edit(other).tell(message)
    tx.wake_all(output_for(other))
    longest = max(longest, message.size())
    last_told = message
  }

  @worst_case_notice_bytes += longest
  prove every robot: RobotId { others.has(robot) == nearby.has(robot) }
  proof only_neighbors_get_news(old @floor, @floor, id, nearby, @gap)
}

// Robot `id` has moved, and the robots in `done` have been told. That connects or loses nobody, and
// `me` only misses its notice if it was already far behind.
spec fn is_undisturbed(
  before: Sessions,
  after: Sessions,
  me: RobotId,
  id: RobotId,
  done: [RobotId],
) -> Bool {
  was = before.get(me) else return not after.has(me)
  now = after.get(me) else return false
  if me != id and not done.has(me) { return identical(now, was) }
  now.last_heard == was.last_heard
    and identical(now.links, was.links)
    and (now.has_missed_notice == was.has_missed_notice or (me != id and was.backlog >= 4 << 20))
}

// When robot `id` moves, the only news is between it and the robots near its old or its new route.
proof fn only_neighbors_get_news(
  before: Floor,
  after: Floor,
  id: RobotId,
  nearby: Set<RobotId>,
  gap: Gap,
) {
  require every other: RobotId { other == id or after.agrees_on(before, other) }
  require every other: RobotId {
    other == id
      or nearby.has(other)
      or not (before.come_close(id, other, gap) or after.come_close(id, other, gap))
  }

  claim every me: RobotId {
    every subject: RobotId {
      (me == id and nearby.has(subject))
        or (subject == id and nearby.has(me))
        or news(before, after, me, subject, gap).is_empty()
    }
  }
}

// What a robot's tasks wait on, for `has_output` or a change to its links.
pub fn output_for(id: RobotId) -> tasks.Notify { output_added.derive(id) }

pub fn State.has_output(self, id: RobotId) -> Bool { @sessions.at(id).has_output() }

pub fn State.take_output(edit self, id: RobotId) -> List<Frozen<Text>> fails TooFarBehind {
  claim fails == ((old @sessions).get(id)?.has_missed_notice == true)
  claim every robot: RobotId { @is_unchanged_for(old self, robot) }

  @sessions.at_to_edit(id).take_output()
}

// Whether the robot has an outbox with lines in it, which none of its other links will send.
pub fn State.has_output_only_for(self, link: Link) -> Bool {
  mine = @sessions.get(link.robot) else return false
  mine.has_output() and (mine.links.current == link.number or not mine.links.is_open)
}

pub fn State.drop_output(edit self, link: Link) {
  require @has_output_only_for(link)
  claim every robot: RobotId { @is_unchanged_for(old self, robot) }

  _ = @sessions.at_to_edit(link.robot).empty_outbox()
}
