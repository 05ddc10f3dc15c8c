// Which links a robot has: connecting, resuming, taking over and hanging up.
part of state

const max_robots = 2000

// A robot that was away stays an obstacle, and is told about every robot that knows of it.
pub fn State.connect(edit self, link: Link, now: Time) fails Refusal | Replaced {
  claim identical(@floor, old @floor) and @changes_only(old self, link.robot)
  claim if succeeds {
    (old self).last_heard(link.robot) is none and @last_heard(link.robot) == now
  }

  claim if fails { identical(self, old self) } else { @speaks(link) }

  // It never takes over a connected robot.
  claim if (old self).last_heard(link.robot) is not none { fails Refusal.id_in_use }

  // A robot that's away can always come back on a fresh link.
  claim if not @floor.route_of(link.robot).value.stays.is_empty()
      and (old self).last_heard(link.robot) is none {
    succeeds == (old self).is_fresh(link)
  }

  id = link.robot
  if @sessions.has(id) { fail Refusal.id_in_use }
  if not @is_fresh(link) { fail Replaced {} }
  if not @is_away(id) and @robot_count() >= max_robots { fail Refusal.too_many_robots }

  joined = @new_session(id, Lineup(link.number), now)
  @worst_case_notice_bytes += joined.due_size()
  @sessions.put(id, joined)
  @away.remove(id)
}

// Puts a new link in line, and asks the ones ahead of it to finish. From now on, their end doesn't
// make the robot lost.
pub fn State.resume(edit self, edit tx: Tx, link: Link, now: Time) fails Refusal | Replaced {
  claim identical(@floor, old @floor) and @changes_only(old self, link.robot)
  claim if fails { identical(self, old self) } else { @has_link(link) }
  claim if succeeds {
    @last_heard(link.robot) == ((old self).last_heard(link.robot) else now)
  }

  claim every other: Link {
    if (old self).has_link(other) { @has_link(other) }
  }

  // A robot that's connected or away can always resume on a fresh link, however full the floor is.
  claim if (old self).last_heard(link.robot) is not none
      or not @floor.route_of(link.robot).value.stays.is_empty() {
    succeeds == (old self).is_fresh(link)
  }

  if not @sessions.has(link.robot) { return @connect(link, now) }
  if not @is_fresh(link) { fail Replaced {} }

  @sessions.at_to_edit(link.robot).links.add(link.number)
  tx.wake_all(output_for(link.robot))
}

// Lets a link that's in line speak for its robot. That doesn't show that the robot has kept to its
// plan, so it was last heard when it was before.
pub fn State.take_over(edit self, edit tx: Tx, link: Link) fails Replaced {
  claim succeeds == (old self).has_link(link)
  claim if fails { identical(self, old self) } else { @speaks(link) }
  claim identical(@floor, old @floor) and @changes_only(old self, link.robot)
  claim @last_heard(link.robot) == (old self).last_heard(link.robot)

  // It's given all that it's due, even if the old link had missed a notice.
  claim if succeeds and not (old self).speaks(link) {
    every other: RobotId {
      @holds(link.robot, other) == @floor.due(link.robot, other, @gap)
    }
  }

  // The robot's earlier links are gone, and its later ones are still in line.
  claim if succeeds {
    every other: Link {
      if other.robot == link.robot {
        @has_link(other) == ((old self).has_link(other) and other.number >= link.number)
      }
    }
  }

  if @speaks(link) { return }

  was = @sessions.get(link.robot) else fail Replaced {}
  joined = @new_session(link.robot, was.links.taken_over_by(link.number), was.last_heard)
  @worst_case_notice_bytes += joined.due_size()
  @sessions.put(link.robot, joined)
  tx.wake_all(output_for(link.robot))
}

// A robot is lost when its last link ends.
pub fn State.hang_up(edit self, edit tx: Tx, link: Link) {
  claim not @has_link(link) and @changes_only(old self, link.robot)
  claim if (old self).last_heard(link.robot) is none { identical(self, old self) }

  // While the robot has another link, it isn't lost and that link is as it was.
  claim every other: Link {
    if other.robot == link.robot and other != link and (old self).has_link(other) {
      @has_link(other)
        and @speaks(other) == (old self).speaks(other)
        and identical(@floor, old @floor)
        and @last_heard(link.robot) == (old self).last_heard(link.robot)
    }
  }

  // Otherwise it's an obstacle from a gap before it was last heard, on any link.
  claim if (old self).last_heard(link.robot) is some(heard) and every other: Link {
    other.robot != link.robot or other == link or not (old self).has_link(other)
  } {
    @last_heard(link.robot) is none
      and @floor.has_route(
        link.robot,
        (old @floor).route_of(link.robot).value.obstacle_since(heard - @gap),
      )
  }

  edit mine = @sessions.get_to_edit(link.robot) else return
  mine.links.remove(link.number)
  spec left = Link { ..link, number: mine.links.any_one() }
  prove mine.links.is_empty() or (left != link and (old self).has_link(left))
  if mine.links.is_empty() { @lose(edit tx, link.robot) }
  tx.wake_all(output_for(link.robot))
}

pub fn State.speaks(self, link: Link) -> Bool {
  @sessions.get(link.robot)?.links.speaks(link.number) else false
}

pub fn State.is_in_line_behind_another(self, link: Link) -> Bool {
  @sessions.get(link.robot)?.links.has_earlier(link.number) else false
}

// Whether a link that has been welcomed now has to make way.
pub fn State.is_replaced(self, link: Link) -> Bool {
  not @speaks(link) or @sessions.at(link.robot).links.has_waiting()
}

// The robot that a link's commands are for.
pub fn State.robot_on(self, link: Link) -> RobotId fails Replaced {
  claim succeeds == @speaks(link)
  claim if succeeds { result == link.robot and @has_link(link) }

  if not @speaks(link) { fail Replaced {} }
  link.robot
}

// The number of the last link to speak for the robot, while that's connected or away.
fn State.last_speaker(self, id: RobotId) -> Int? {
  @sessions.get(id)?.links.current else @away.get(id)
}

fn State.is_fresh(self, link: Link) -> Bool {
  latest = @last_speaker(link.robot) else return true
  link.number > latest
}

pub fn State.connected_count(self) -> Int { @sessions.size() }

fn State.robot_count(self) -> Int { @sessions.size() + @away.size() }
