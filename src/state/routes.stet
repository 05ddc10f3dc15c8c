// What a robot's commands, and its loss, do to its route.
part of state

pub fn State.ping(edit self, id: RobotId, sent: Time) {
  claim @last_heard(id) == sent and identical(@floor, old @floor)
  claim @changes_only(old self, id) and @has_same_links(old self, id)

  @sessions.at_to_edit(id).last_heard = sent
}

pub fn State.publish(edit self, edit tx: Tx, id: RobotId, plan: Plan, sent: Time, now: Time) {
  claim @floor.has_route(id, Route.planned(plan, now)) and @last_heard(id) == sent
  claim @changes_only(old self, id) and @has_same_links(old self, id)

  @ping(id, sent)
  @replace_route(edit tx, id, Route.planned(plan, now))
}

// It's off the floor, or it's no obstacle and has begun a stay with no end where the steps begin.
spec fn State.may_book(self, id: RobotId, plan: Plan, now: Time) -> Bool {
  route = @floor.route_of(id).value
  route.stays.is_empty()
    or (not route.is_obstacle and any stay in route.stays {
      stay.cell == plan.steps[0].cell and stay.from <= now and stay.until is none
    })
}

// The search and the new route are one change, so nobody can take the timetable in between.
pub fn State.book(
  edit self,
  edit tx: Tx,
  id: RobotId,
  plan: Plan,
  wait: Wait,
  sent: Time,
  now: Time,
) -> Answer fails Refusal {
  claim succeeds == (old self).may_book(id, plan, now)
  claim @changes_only(old self, id) and @has_same_links(old self, id)
  claim if fails { identical(self, old self) }
  claim if succeeds {
    booking.Request { floor: old @floor, me: id, plan, wait, now, gap: @gap }.is_due(result)
  }

  claim if succeeds {
    match result {
      :booked(timetable) =>
        @floor.has_route(id, Route.planned(timetable, now)) and @last_heard(id) == sent
      :blocked(_) => identical(self, old self)
    }
  }

  // The new route is close to nobody, so the only notice that anyone is due about it is `clear`.
  claim if succeeds and result is :booked(_) {
    every other: RobotId { other == id or not @floor.come_close(id, other, @gap) }
  }

  // If the robot is lost before it has read the reply, its obstacle has the cell where it stands.
  claim if succeeds and result is :booked(_) and sent <= now {
    any stay in @floor.route_of(id).value.obstacle_since(sent - @gap).stays {
      stay.cell == plan.steps[0].cell and stay.from <= now
    }
  }

  mine = @floor.route_of(id)
  if not mine.value.stays.is_empty() and not mine.value.is_parked_in(plan.steps[0].cell, now) {
    fail Refusal.not_parked
  }

  answer = booking.earliest(@floor, id, plan, wait, now, @gap)
  if answer is :booked(timetable) { @publish(edit tx, id, timetable, sent, now) }
  answer
}

pub fn State.leave(edit self, edit tx: Tx, id: RobotId) {
  proved require @is_connected(id)
  claim @floor.route_of(id).value.stays.is_empty() and @last_heard(id) == (old self).last_heard(id)
  claim @changes_only(old self, id) and @has_same_links(old self, id)

  @replace_route(edit tx, id, Route.off_floor())
}

// The robot may have stopped long before its connection ended, so the obstacle goes back to when it
// was last heard, and by the gap more in case it was running late.
fn State.lose(edit self, edit tx: Tx, id: RobotId) {
  claim @last_heard(id) is none and @changes_only(old self, id)
  claim match (old self).last_heard(id) {
    some(heard) =>
      @floor.has_route(id, (old @floor).route_of(id).value.obstacle_since(heard - @gap))
    none => identical(self, old self)
  }

  // It stays blocked wherever it could have got to, even if it was running a whole gap late.
  claim if (old self).last_heard(id) is some(heard) {
    left = @floor.route_of(id).value
    every stay in (old @floor).route_of(id).value.stays {
      may_be_there = if stay.until is some(until) { until + @gap >= heard } else { true }
      if may_be_there {
        left.is_obstacle and left.stays.has(Stay { ..stay, until: none })
      }
    }
  }

  last_heard = @sessions.get(id)?.last_heard else return
  if @floor.has(id) { @away.put(id, @sessions.at(id).links.current) }
  @sessions.remove(id)
  @replace_route(edit tx, id, @floor.route_of(id).value.obstacle_since(last_heard - @gap))
}

pub fn State.standing(self, id: RobotId) -> Standing {
  // It agrees with what any other robot is due about this one.
  claim every other: RobotId {
    match @floor.due(other, id, @gap) {
      :conflict(_) => result is :kept
      :obstacle(_) => result is :obstacle
      :clear => true
    }
  }

  claim (result is :no_plan) == @floor.route_of(id).value.stays.is_empty()

  route = @floor.route_of(id)
  if route.value.stays.is_empty() { return :no_plan }
  if route.value.is_obstacle { :obstacle } else { :kept }
}
