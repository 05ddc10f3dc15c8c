// Compares what robots are told with a model that looks at where they are in each tick. To the
// broker a tick is `tick_ms` long, so the same few ticks also try the longest gap.
import ./helpers { step }
import ./route { Cell, Step }

type Robot = u32 where it < 4
type Small = Int where 0 <= it <= 2
type Move = north | south | east | west | wait

// It begins up to 2 ticks before or after it's sent, on a floor of 3 by 3 cells.
data Trip { x: Small, y: Small, early: Small, late: Small, moves: [(Move, Small); 5], size: Small }

// With `from_last_cell`, the trip begins where the robot's path ends, so that it's often parked
// there.
data Booking { trip: Trip, wait: Small, from_last_cell: Bool }

// `end_old_link` picks any link that the robot has had before.
type Action =
  | publish(Trip)
  | book(Booking)
  | ping
  | leave
  | disconnect
  | resume(Handover)
  | end_old_link(u8)

// What becomes of the old link between the `resume` and its `welcome`.
type Handover = old_link_ends | old_link_stays | another_resumes

data Event { robot: Robot, action: Action, delay: Small }

fn Trip.steps(self, now: Time) -> List<Step> {
  var x: Int = @x, y: Int = @y, at = now + @late - @early
  var steps = List<Step>()
  for (move, pause) in @moves[..2 * @size + 1] {
    steps.push(Step { cell: Cell { x: u16(x), y: u16(y) }, at })
    at += 1 + pause
    match move {
      :north => y = max(y - 1, 0)
      :south => y = min(y + 1, 2)
      :west => x = max(x - 1, 0)
      :east => x = min(x + 1, 2)
      :wait => {}
    }
  }

  steps
}

data Path { steps: List<Step>, sent: Int, lost_since: Int? = none }

fn Path.start(self) -> Int { min(@sent, @steps[0].at) }

fn Path.planned_cell(self, moment: Int) -> Cell? {
  if moment < @start() { return none }
  @steps.last_where(planned => planned.at <= moment)?.cell else @steps[0].cell
}

// A lost robot is anywhere that it was to be from just before `lost_since` on.
fn Path.may_be_in(self, cell: Cell, moment: Int) -> Bool {
  since = @lost_since else return @planned_cell(moment) == cell
  for earlier in @start()..=moment {
    if @planned_cell(earlier) == cell and @is_in_one_cell(earlier, since - 1) { return true }
  }

  false
}

fn Path.is_in_one_cell(self, from: Int, to: Int) -> Bool {
  for moment in from..=to {
    if @planned_cell(moment) != @planned_cell(from) { return false }
  }

  true
}

// When a robot enters each cell of its path.
fn Path.arrivals(self) -> List<Step> {
  var arrivals = List<Step>()
  for at in @start()..=@end() {
    if @planned_cell(at) is some(cell) and cell != @planned_cell(at - 1) {
      arrivals.push(Step { cell, at })
    }
  }

  arrivals
}

fn Path.end(self) -> Int { @steps[@steps.size - 1].at }

// The notice that `mine` should hold about `theirs`, or none. The last moment in a cell is 1 tick
// before the move, so two robots are close if their moments are within `gap + 1`.
fn expected_notice(mine: Path, theirs: Path, gap: Int, tick_ms: Int) -> Text? {
  horizon = max(mine.end(), theirs.end()) + gap + 2
  arrivals = theirs.arrivals()
  var close = Set<Int>(), shown = List<Text>(), has_shared = false
  for i, arrival in arrivals {
    next = arrivals.get(i + 1)?.at
    if theirs.lost_since is some(since) and next is some(left) and left < since { continue }

    until = if theirs.lost_since is none { next else horizon } else { horizon }
    for moment in arrival.at - gap - 1..until + gap + 1 {
      if not mine.may_be_in(arrival.cell, moment) { continue }
      close.add(i)
      if arrival.at <= moment < until { has_shared = true }
    }

    shown.push("{arrival.cell.x},{arrival.cell.y}@{arrival.at * tick_ms}..")
  }

  if close.is_empty() { return none }
  if theirs.lost_since is not none { return "obstacle {shown.join(" ")}" }

  var stretch = List<Text>()
  for i, text in shown {
    if not [i - 1, i, i + 1].any(k => close.has(k)) { continue }
    stretch.push(if arrivals.get(i + 1) is some(next) { "{text}{next.at * tick_ms}" } else { text })
  }

  kind = if have_swap(mine, theirs, gap) {
    "swap"
  } else if has_shared {
    "shared"
  } else {
    "following"
  }

  "conflict {kind} {stretch.join(" ")}"
}

fn have_swap(mine: Path, theirs: Path, gap: Int) -> Bool {
  mine.arrivals().any(a => theirs.arrivals().any(b => {
    a.cell == theirs.planned_cell(b.at - 1)
      and b.cell == mine.planned_cell(a.at - 1)
      and (a.at - b.at).abs() <= gap
      and a.at >= (mine.lost_since else 0)
  }))
}

fn State.take_text(edit self, id: RobotId) -> Text {
  @take_output(id).map(line => line.value).join("")
}

// What a connected robot knows, by the id of the robot that it's about.
data Client { link: Link, last_heard: Int, notices: Map<RobotId, Text> = Map() }

// Each line has to be news: no notice is repeated, and none is withdrawn that wasn't held.
fn Client.hear(edit self, output: Str) {
  for line in output.lines() {
    subject = u32(line.words().get(1)?.to_int() else panic("no id"))
    if line == "clear {subject}" {
      expect @notices.swap_remove(subject) is not none
    } else {
      text = line.replace(" {subject} ", " ")
      expect @notices.get(subject) != text
      @notices[subject] = text
    }
  }
}

data World {
  state: State,
  gap: Int,
  tick_ms: Int,
  now: Int = 10,
  paths: Map<RobotId, Path> = Map(),
  clients: Map<RobotId, Client> = Map(),
  old_links: List<Link> = [],
  link_count: Int = 0,
}

fn World.open(edit self, id: RobotId) -> Link {
  @link_count += 1
  Link { robot: id, number: @link_count }
}

// A robot connects first if it has to.
fn World.run(edit self, event: Event) {
  var tx = Tx.for_test()
  id = event.robot
  @now += event.delay
  now_ms = @now * @tick_ms
  if not @clients.has(id) {
    link = @open(id)
    if event.action is :resume(_) {
      @state.resume(edit tx, link, now_ms)
    } else {
      @state.connect(link, now_ms)
    }

    @clients[id] = Client { link, last_heard: @now }
  }

  match event.action {
    :publish(trip) => {
      steps = trip.steps(@now).map(tick => Step { ..tick, at: tick.at * @tick_ms })
      @state.publish(edit tx, id, Plan(steps), now_ms, now_ms)
      @paths[id] = Path { steps: trip.steps(@now), sent: @now }
      @clients[id].last_heard = @now
    }
    :book(request) => @book(id, request)
    :ping => {
      @state.ping(id, now_ms)
      @clients[id].last_heard = @now
    }
    :leave => {
      @state.leave(edit tx, id)
      @paths.swap_remove(id)
    }
    :disconnect => {
      @state.hang_up(edit tx, @clients[id].link)
      @old_links.push(@clients[id].link)
      if edit @paths.get(id) is some(path) and path.lost_since is none {
        path.lost_since = @clients[id].last_heard - @gap
      }

      @clients.swap_remove(id)
    }
    :resume(handover) => @resume(id, handover)
    :end_old_link(pick) => {
      mine = @old_links.filter(link => link.robot == id)
      if not mine.is_empty() { @state.hang_up(edit tx, mine[Int(pick) % mine.size]) }
    }
  }

  for link in @old_links {
    expect @state.robot_on(link) fails Replaced {}
    expect @state.take_over(edit tx, link) fails Replaced {}
  }

  for each_id in @clients.keys() {
    expect @state.robot_on(@clients[each_id].link) == each_id
    twin = @open(each_id)
    expect @state.connect(twin, now_ms) fails Refusal.id_in_use
    @clients[each_id].hear(@state.take_text(each_id))
  }
}

// The robot keeps its path and when it was last heard, and starts its new link with no notices.
fn World.resume(edit self, id: RobotId, handover: Handover) {
  var tx = Tx.for_test()
  now_ms = @now * @tick_ms
  Client { link: old_link, last_heard, .. } = @clients[id]
  @old_links.push(old_link)
  if handover is :another_resumes {
    passed_over = @open(id)
    @state.resume(edit tx, passed_over, now_ms)
    @old_links.push(passed_over)
  }

  link = @open(id)
  @state.resume(edit tx, link, now_ms)
  if handover is :old_link_ends { @state.hang_up(edit tx, old_link) }
  twin = @open(id)
  expect @state.connect(twin, now_ms) fails Refusal.id_in_use

  @state.take_over(edit tx, link)
  @clients[id] = Client { link, last_heard }
}

// booking.tests checks which timetable is chosen. This checks who may book, and what that changes.
fn World.book(edit self, id: RobotId, request: Booking) {
  var trip = request.trip, may_book = true, tx = Tx.for_test()
  if @paths.get(id) is some(path) {
    last = path.arrivals().last() else panic("a path has a cell")
    if request.from_last_cell { trip = Trip { ..trip, x: last.cell.x, y: last.cell.y } }
    may_book = path.lost_since is none and last.at <= @now and trip.steps(@now)[0].cell == last.cell
  }

  // A robot that waits moves 1 ms after the gap, which is between two ticks if they're longer.
  wait = if @tick_ms == 1 { 5 * request.wait } else { 0 }
  plan = Plan(trip.steps(@now).map(tick => Step { ..tick, at: tick.at * @tick_ms }))
  now_ms = @now * @tick_ms
  answer = @state.book(edit tx, id, plan, wait, now_ms, now_ms) catch refusal {
    expect refusal is :not_parked and not may_book
    return
  }

  expect may_book
  :booked(timetable) = answer else return
  steps = timetable.steps.map(booked => Step { ..booked, at: booked.at / @tick_ms })
  mine = Path { steps, sent: @now }
  for other, theirs in @paths {
    expect other == id or expected_notice(mine, theirs, @gap, @tick_ms) is none
  }

  @paths[id] = mine
  @clients[id].last_heard = @now
}

fn compare_with_model(gap: Small, tick_ms: Int, events: [Event]) {
  var world = World { state: State { gap: gap * tick_ms }, gap, tick_ms }
  for event in events {
    world.run(event)
    for id, client in world.clients {
      var expected = Map<RobotId, Text>()
      for other, theirs in world.paths {
        mine = world.paths.get(id) else continue
        if other != id and expected_notice(mine, theirs, gap, tick_ms) is some(text) {
          expected[other] = text
        }
      }

      expect client.notices == expected
      for other, peer in world.clients { expect client.notices.has(other) == peer.notices.has(id) }
    }
  }
}

test "every robot holds just the notices that the model gives it" (
  gap: Small,
  events: List<Event>,
) {
  compare_with_model(gap, 1, events)
}

test "the model also holds with gaps of up to an hour" (gap: Small, events: List<Event>) {
  compare_with_model(gap, 1_800_000, events)
}

fn first_link(id: RobotId) -> Link { Link { robot: id, number: 0 } }

test "an obstacle goes back exactly one gap from the last ping" {
  gap = each(0, 101, 2000, 3_600_000)
  is_within_gap = each(true, false)
  var state = State { gap }, tx = Tx.for_test()
  for id in [1, 2] { state.connect(first_link(u32(id)), 0) }

  state.publish(edit tx, 1, Plan([step(0, 0, 0), step(1, 0, 1000)]), 0, 0)
  state.publish(edit tx, 2, Plan([step(0, 1, 0), step(0, 0, 9_000_000)]), 0, 0)
  state.ping(1, 1000 + gap + if is_within_gap { 0 } else { 1 })
  state.lose(edit tx, 1)
  expect state.take_text(2) == if is_within_gap { "obstacle 1 0,0@0.. 1,0@1000..\n" } else { "" }
}

test "a robot isn't parked at the start of a round trip, and is from the moment that it's back" {
  var state = State { gap: 0 }, tx = Tx.for_test()
  state.connect(first_link(1), 0)
  state.publish(edit tx, 1, Plan([step(0, 0, 0), step(1, 0, 1000), step(0, 0, 2000)]), 0, 0)
  stay_put = Plan([step(0, 0, 0)])
  expect state.book(edit tx, 1, stay_put, 0, 0, each(500, 1999)) fails :not_parked
  expect state.book(edit tx, 1, stay_put, 0, 0, 2000) is :booked(_)
}

test "a booking whose times have passed makes its first move just at the broker's clock" {
  var state = State { gap: 2000 }, tx = Tx.for_test()
  state.connect(first_link(1), 50_000)
  state.publish(edit tx, 1, Plan([step(0, 0, 40_000)]), 50_000, 50_000)
  plan = Plan([step(0, 0, 40_000), step(1, 0, 41_000), step(2, 0, 42_000)])
  expect state.book(edit tx, 1, plan, each(1000, 8999), 50_000, 50_000)
    is :blocked(Cell { x: 1, y: 0 })
  expect state.book(edit tx, 1, plan, each(9000, 60_000), 50_000, 50_000) is :booked(timetable)
    and timetable.steps == [step(0, 0, 40_000), step(1, 0, 50_000), step(2, 0, 51_000)]
}

test "lost robots count toward the limit, and can always come back" {
  var state = State { gap: 0 }, tx = Tx.for_test()
  for id in 0..2000 { state.connect(first_link(u32(id)), 0) }

  state.publish(edit tx, 0, Plan([Step { cell: Cell { x: 0, y: 0 }, at: 0 }]), 0, 0)
  state.lose(edit tx, 0)
  expect state.connect(first_link(2000), 0) fails :too_many_robots

  state.connect(Link { robot: 0, number: 1 }, 0)
  state.leave(edit tx, 0)
  state.lose(edit tx, 0)
  state.connect(first_link(2000), 0)
}

fn long_plan(start: Time) -> Plan {
  Plan(List.filled_by(1000, x => Step { cell: Cell { x: u16(x), y: 0 }, at: start + 10 * x }))
}

test "a robot that lets over 4 MB of notices pile up is cut off, and one that keeps up isn't" {
  var state = State { gap: 1000 }, tx = Tx.for_test()
  for id in [0, 1, 2] {
    state.connect(first_link(u32(id)), 0)
    state.publish(edit tx, u32(id), long_plan(1_800_000_000_000), 0, 0)
  }

  // Each of these sends both others a notice of 35 KB.
  for round in 1..=125 {
    state.publish(edit tx, 0, long_plan(1_800_000_000_000 + round), 0, 0)
    _ = state.take_output(0)
    expect state.take_text(1).contains("conflict 0 ")
  }

  expect state.has_output(2)
  expect state.take_output(2) fails TooFarBehind {}
}

test "a robot that has missed a notice starts afresh when it resumes" {
  var state = State { gap: 1000 }, tx = Tx.for_test()
  for id in [0, 1] { state.connect(first_link(u32(id)), 0) }

  state.publish(edit tx, 1, long_plan(1_800_000_000_000), 0, 0)
  for round in 0..125 {
    state.publish(edit tx, 0, long_plan(1_800_000_000_000 + round), 0, 0)
  }

  expect state.take_output(1) fails TooFarBehind {}
  link = Link { robot: 1, number: 1 }
  state.resume(edit tx, link, 0)
  state.take_over(edit tx, link)
  expect state.take_text(1).lines() is [line]
    and line.starts_with("conflict 0 ")
    and line.ends_with(" 999,0@1800000010114..")
}
