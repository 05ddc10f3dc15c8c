// What one robot has to know about another's route.
import ./route { Route, Stay }

// The margin between two robots in one cell, in milliseconds. They conflict unless there's more.
pub type Gap = Int where 0 <= it <= 3_600_000

// The gap, and any time by which one of the robots might run late.
pub type Margin = Int where 0 <= it <= 3_600_000 + route.last_time

// How two robots meet. If they meet in several ways, the most severe one names the conflict.
pub table Kind | severity: Int | label: Str {
  following    | 1             | "following"
  same_cell    | 2             | "shared"
  head_on      | 3             | "swap"
}

pub data Conflict { kind: Kind, stretch: List<Stay> }

// The stays are in one cell, and each begins no later than `gap` after the other ends.
pub spec fn near(a: Stay, b: Stay, gap: Int) -> Bool {
  a.cell == b.cell
    and (if a.until is some(end) { b.from - end <= gap })
    and (if b.until is some(end) { a.from - end <= gap })
}

pub spec fn is_near_route(stay: Stay, route: Route, gap: Int) -> Bool {
  any other in route.stays { near(stay, other, gap) }
}

pub spec fn come_close(a: Route, b: Route, gap: Int) -> Bool {
  any stay in b.stays { is_near_route(stay, a, gap) }
}

// Their stay `i` is near my route, or is a step before or after one that is.
spec fn is_shown(mine: Route, theirs: Route, i: Int, gap: Int) -> Bool {
  any k in 0..theirs.stays.size {
    i - 1 <= k <= i + 1 and is_near_route(theirs.stays[k], mine, gap)
  }
}

// The stretch that I'm due, out of their first `count` stays.
pub spec fn stretch_due(mine: Route, theirs: Route, count: Int, gap: Int) -> [Stay] {
  claim result.size <= max(min(count, theirs.stays.size), 0)
  claim route.is_in_time_order(result)
  claim every stay in result {
    any i in 0..min(count, theirs.stays.size) {
      theirs.stays[i] == stay and is_shown(mine, theirs, i, gap)
    }
  }

  claim every i in 0..min(count, theirs.stays.size) {
    if is_shown(mine, theirs, i, gap) { result.has(theirs.stays[i]) }
  }

  if count <= 0 { return [] }
  before = stretch_due(mine, theirs, count - 1, gap)
  if count <= theirs.stays.size and is_shown(mine, theirs, count - 1, gap) {
    before + [theirs.stays[count - 1]]
  } else {
    before
  }
}

// They leave their stay `i` across the edge by which I enter my stay `j`, at most `gap` apart.
spec fn is_swap(theirs: [Stay], i: Int, mine: [Stay], j: Int, gap: Int) -> Bool {
  0 <= i < theirs.size - 1
    and 1 <= j < mine.size
    and theirs[i].cell == mine[j].cell
    and theirs[i + 1].cell == mine[j - 1].cell
    and -gap <= theirs[i + 1].from - mine[j].from <= gap
}

// Both robots hold the cell at once, when the later one arrives.
spec fn is_shared(a: Stay, b: Stay) -> Bool {
  a.cell == b.cell
    and (if a.until is some(end) { max(a.from, b.from) < end })
    and (if b.until is some(end) { max(a.from, b.from) < end })
}

spec fn swaps_at(mine: Route, theirs: Route, i: Int, gap: Int) -> Bool {
  any j in 0..mine.stays.size { is_swap(theirs.stays, i, mine.stays, j, gap) }
}

spec fn shares_with(stay: Stay, route: Route) -> Bool {
  any other in route.stays { is_shared(stay, other) }
}

// The worst way in which two routes meet, given that they come close.
pub spec fn kind_due(mine: Route, theirs: Route, gap: Int) -> Kind {
  if any i in 0..theirs.stays.size { swaps_at(mine, theirs, i, gap) } { return :head_on }
  if any stay in theirs.stays { shares_with(stay, mine) } { return :same_cell }
  :following
}

pub proof fn kind_is_mutual(a: Route, b: Route, gap: Int) {
  claim kind_due(a, b, gap) == kind_due(b, a, gap)
}

// Returns none if the routes never come close. The stretch is a part of `theirs`: its stays that
// are close to mine, with one more on each side to show where it comes from and where it goes.
pub fn find(mine: Route, theirs: Route, gap: Gap) -> Conflict? {
  claim (result is not none) == come_close(mine, theirs, gap)
  claim if result is some(found) { found.kind == kind_due(mine, theirs, gap) }
  claim if result is some(found) {
    found.stretch == stretch_due(mine, theirs, theirs.stays.size, gap)
  }

  kinds = List.filled_by(theirs.stays.size, i => worst_meeting(mine, theirs, i, gap))
  var worst: Kind? = none
  for i, kind in kinds {
    invariant every k in 0..i { severity(kinds[k]) <= severity(worst) }
    invariant worst is none or any k in 0..i { kinds[k] == worst }

    worst = more_severe(worst, kind)
  }

  kind = try worst
  var stretch = List<Stay>()
  for i, stay in theirs.stays {
    if is_in_stretch(kinds, i) { stretch.push(stay) }
  }

  Conflict { kind, stretch }
}

// Stops at the first meeting, so it's quicker than `find`.
pub fn exists(mine: Route, theirs: Route, gap: Gap) -> Bool {
  claim result == come_close(mine, theirs, gap)

  theirs.stays.any(stay => passes_within(mine, stay, gap))
}

fn is_in_stretch(kinds: [Kind?], i: Int) -> Bool {
  kinds[i] is not none
    or (i > 0 and kinds[i - 1] is not none)
    or (i + 1 < kinds.size and kinds[i + 1] is not none)
}

fn more_severe(a: Kind?, b: Kind?) -> Kind? {
  if severity(a) < severity(b) { b } else { a }
}

fn severity(kind: Kind?) -> Int { kind?.severity else 0 }

// The most severe way in which their stay `i` meets any of mine.
fn worst_meeting(mine: Route, theirs: Route, i: Int, gap: Gap) -> Kind? {
  require 0 <= i < theirs.stays.size
  claim (result is not none) == is_near_route(theirs.stays[i], mine, gap)
  claim (result == :head_on) == swaps_at(mine, theirs, i, gap)
  claim if result != :head_on { (result == :same_cell) == shares_with(theirs.stays[i], mine) }

  stay = theirs.stays[i]
  if not passes_within(mine, stay, gap) { return none }
  if theirs.stays.get(i + 1) is some(next) and moves_against(mine, stay, next, gap) {
    return :head_on
  }

  // A margin of less than nothing is an overlap.
  if passes_within(mine, stay, -1) { :same_cell } else { :following }
}

// Only the route's first visit that hasn't ended too soon can decide this.
fn passes_within(route: Route, stay: Stay, margin: Int) -> Bool {
  claim result == is_near_route(stay, route, margin)

  visits = route.visits_to(stay.cell)
  first = visits.partition_point(j => is_gone_before(route.stays[j], stay, margin))
  visits.get(first) is some(j) and not is_gone_before(stay, route.stays[j], margin)
}

// Whether the route crosses the other way, within `gap` of the move from `stay` to `next`.
fn moves_against(route: Route, stay: Stay, next: Stay, gap: Gap) -> Bool {
  claim result == any j in 1..route.stays.size {
    route.stays[j - 1].cell == next.cell
      and route.stays[j].cell == stay.cell
      and -gap <= next.from - route.stays[j].from <= gap
  }

  moves = route.moves_between(next.cell, stay.cell)
  first = moves.partition_point(j => route.stays[j + 1].from + gap < next.from)
  moves.get(first) is some(j) and route.stays[j + 1].from <= next.from + gap
}

// This is true of a swap even with a gap of 0, as one robot enters just as the other leaves.
pub fn are_close(a: Stay, b: Stay, gap: Margin) -> Bool {
  claim result == near(a, b, gap)

  a.cell == b.cell and not is_gone_before(a, b, gap) and not is_gone_before(b, a, gap)
}

fn is_gone_before(first: Stay, second: Stay, margin: Int) -> Bool {
  first.until is some(until) and until + margin < second.from
}
