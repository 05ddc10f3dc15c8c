// The state that all connections share. A change runs on a draft, so if it fails or panics, the
// state stays as it was and the other connections carry on.
import shared_state { SharedState, Table, Visitor }
import ./route { Plan, Route, Time }
import ./wire { Refusal, RobotId }

const max_robots = 2000

pub shared port Shared = SharedState<State>

// A connected robot.
type Session {}

pub type State {
  sessions: Table<RobotId, Session> = Table(),
  routes: Table<RobotId, Frozen<Route>> = Table(),
}

fn State.visit_tables(edit self, edit visitor: Visitor) {
  @sessions.visit(edit visitor)
  @routes.visit(edit visitor)
}

pub fn new() -> SharedState<State> { shared_state.new(State {}, State.visit_tables) }

pub fn State.connect(edit self, id: RobotId) fails Refusal {
  if @sessions.has(id) { fail Refusal.id_in_use }
  if @sessions.size() >= max_robots { fail Refusal.too_many_robots }
  @sessions.put(id, Session {})
}

pub fn State.publish(edit self, id: RobotId, plan: Plan, now: Time) {
  @routes.put(id, Frozen.of(Route.planned(plan, now)))
}

pub fn State.disconnect(edit self, id: RobotId) {
  @sessions.remove(id)
  @routes.remove(id)
}
