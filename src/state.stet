// The state that all connections share. A change runs on a draft, so if it fails or panics, the
// state stays as it was and the other connections carry on. Both robots in a conflict get their
// notices in the same change, so one is never told without the other.
import shared_state { SharedState, Table, Tx, Visitor }
import tasks
import ./conflict { Gap }
import ./floor { Floor }
import ./notice
import ./route { Plan, Route, Time }
import ./session { Message, Session, TooFarBehind }
import ./wire { Refusal, RobotId }

const max_robots = 2000
const output_added = tasks.Notify.new()

pub shared port Shared = SharedState<State>

// A robot with a route and no session is lost. What a robot has been told isn't stored, since it
// follows from the routes.
pub type State { gap: Gap, sessions: Table<RobotId, Session> = Table(), floor: Floor = Floor() }

fn State.visit_tables(edit self, edit visitor: Visitor) {
  @sessions.visit_with_rows(edit visitor, Session.visit_tables)
  @floor.visit_tables(edit visitor)
}

pub fn new(gap: Gap) -> SharedState<State> { shared_state.new(State { gap }, State.visit_tables) }

// A lost robot that comes back stays an obstacle until it sends a plan, and is told about every
// robot that knows of it.
pub fn State.connect(edit self, id: RobotId, now: Time) fails Refusal {
  if @sessions.has(id) { fail Refusal.id_in_use }
  if not @floor.has(id) and @robot_count() >= max_robots { fail Refusal.too_many_robots }

  var joined = Session(now)
  mine = @floor.route_of(id)
  for other in @floor.robots_near(mine.value, @gap).keys().sorted() {
    if other == id { continue }
    known = notice.about(@floor.route_of(other).value, mine.value, @gap)
    if known is not :clear { joined.answer(Message(other, known)) }
  }

  @sessions.put(id, joined)
}

// The robots that are connected or lost.
fn State.robot_count(self) -> Int { @sessions.size() + @floor.count(id => not @sessions.has(id)) }

pub fn State.ping(edit self, id: RobotId, now: Time) { @sessions.at_to_edit(id).last_heard = now }

pub fn State.publish(edit self, edit tx: Tx, id: RobotId, plan: Plan, now: Time) {
  @ping(id, now)
  @replace_route(edit tx, id, Route.planned(plan, now))
}

pub fn State.leave(edit self, edit tx: Tx, id: RobotId) {
  @replace_route(edit tx, id, Route.off_floor())
}

// The robot may have stopped long before its connection ended, so the obstacle goes back to when it
// was last heard, and by the gap more in case it was running late.
pub fn State.disconnect(edit self, edit tx: Tx, id: RobotId) {
  last_heard = @sessions.get(id)?.last_heard else return
  @sessions.remove(id)
  @replace_route(edit tx, id, @floor.route_of(id).value.obstacle_since(last_heard - @gap))
}

// Every change to a route goes through here.
fn State.replace_route(edit self, edit tx: Tx, id: RobotId, take after: Route) {
  before = @floor.route_of(id)
  others = @floor.robots_near(before.value, @gap).union(@floor.robots_near(after, @gap))
  is_connected = @sessions.has(id)
  var last_told: Message? = none
  for other in others.keys().sorted() {
    if other == id { continue }
    theirs = @floor.route_of(other)
    if is_connected
        and notice.update_for_mover(before.value, after, theirs.value, @gap) is some(update) {
      @sessions.at_to_edit(id).answer(Message(other, update))
    }

    if not @sessions.has(other) { continue }
    update = notice.update_for_other(before.value, after, theirs.value, @gap) else continue

    // An obstacle's line is long and the same for everyone, and many robots can be lost at once.
    message = if last_told is some(told) and told.notice == update {
      told
    } else {
      Message(id, update)
    }

    @sessions.at_to_edit(other).tell(message)
    tx.wake_all(output_for(other))
    last_told = message
  }

  @floor.set_route(id, after)
}

// What a robot's task waits on for `has_output`.
pub fn output_for(id: RobotId) -> tasks.Notify { output_added.derive(id) }

pub fn State.has_output(self, id: RobotId) -> Bool { @sessions.at(id).has_output() }

pub fn State.take_output(edit self, id: RobotId) -> Text fails TooFarBehind {
  @sessions.at_to_edit(id).take_output()
}
