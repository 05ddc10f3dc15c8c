// The state that all connections share. A change runs on a draft, so if it fails or panics, the
// state stays as it was and the other connections carry on. Both robots in a conflict get their
// notices in the same change, so one is never told without the other.
import shared_state { Queue, SharedState, Table, Tx, Visitor }
import tasks
import ./conflict { Gap }
import ./notice { Notice }
import ./route { Plan, Route, Time }
import ./wire { Refusal, RobotId }

const max_robots = 2000
const output_added = tasks.Notify.new()

pub shared port Shared = SharedState<State>

// A connected robot, with the lines that it has yet to be sent.
type Session { outbox: Queue<Text> = Queue() }

// What a robot has been told isn't stored, since it follows from the routes.
pub type State {
  gap: Gap,
  sessions: Table<RobotId, Session> = Table(),
  routes: Table<RobotId, Frozen<Route>> = Table(),
}

fn Session.visit_tables(edit self, edit visitor: Visitor) { @outbox.visit(edit visitor) }

fn State.visit_tables(edit self, edit visitor: Visitor) {
  @sessions.visit_with_rows(edit visitor, Session.visit_tables)
  @routes.visit(edit visitor)
}

pub fn new(gap: Gap) -> SharedState<State> { shared_state.new(State { gap }, State.visit_tables) }

pub fn State.connect(edit self, id: RobotId) fails Refusal {
  if @sessions.has(id) { fail Refusal.id_in_use }
  if @sessions.size() >= max_robots { fail Refusal.too_many_robots }
  @sessions.put(id, Session {})
}

pub fn State.publish(edit self, edit tx: Tx, id: RobotId, plan: Plan, now: Time) {
  @replace_route(edit tx, id, Route.planned(plan, now))
}

pub fn State.disconnect(edit self, edit tx: Tx, id: RobotId) {
  @sessions.remove(id)
  @replace_route(edit tx, id, Route.off_floor())
}

fn State.route_of(self, id: RobotId) -> Frozen<Route> {
  @routes.get(id) else Frozen.of(Route.off_floor())
}

// Every change to a route goes through here.
fn State.replace_route(edit self, edit tx: Tx, id: RobotId, take after: Route) {
  before = @route_of(id)
  for other in @routes.keys().sorted() {
    if other == id { continue }
    updates = notice.updates(before.value, after, @routes.at(other).value, @gap)
    if updates.for_mover is some(update) { @tell(edit tx, id, other, update) }
    if updates.for_other is some(update) { @tell(edit tx, other, id, update) }
  }

  if after.stays.is_empty() { @routes.remove(id) } else { @routes.put(id, Frozen.of(after)) }
}

fn State.tell(edit self, edit tx: Tx, receiver: RobotId, subject: RobotId, update: Notice) {
  edit session = @sessions.get_to_edit(receiver) else return
  session.outbox.push_back(wire.notice_line(subject, update))
  tx.wake_all(output_for(receiver))
}

// What a robot's task waits on for `has_output`.
pub fn output_for(id: RobotId) -> tasks.Notify { output_added.derive(id) }

pub fn State.has_output(self, id: RobotId) -> Bool { not @sessions.at(id).outbox.is_empty() }

pub fn State.take_output(edit self, id: RobotId) -> Text {
  edit session = @sessions.at_to_edit(id)
  var output = ""
  while session.outbox.pop_front() is some(line) { output.add(line) }

  output
}
