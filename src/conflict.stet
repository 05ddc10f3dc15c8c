// What one robot has to know about another's route.
import ./route { Route, Stay }

// The margin between two robots in one cell, in milliseconds. They conflict unless there's more.
pub type Gap = Int where 0 <= it <= 3_600_000

// How two robots meet. If they meet in several ways, the most severe one names the conflict.
pub table Kind | severity: Int | label: Str {
  following    | 1             | "following"
  same_cell    | 2             | "shared"
  head_on      | 3             | "swap"
}

pub data Conflict { kind: Kind, stretch: List<Stay> }

// The stays are in one cell, and each begins no later than `gap` after the other ends.
pub spec fn near(a: Stay, b: Stay, gap: Int) -> Bool {
  a.cell == b.cell
    and (if a.until is some(end) { b.from - end <= gap })
    and (if b.until is some(end) { a.from - end <= gap })
}

pub spec fn is_near_route(stay: Stay, route: Route, gap: Int) -> Bool {
  any other in route.stays { near(stay, other, gap) }
}

pub spec fn come_close(a: Route, b: Route, gap: Int) -> Bool {
  any stay in b.stays { is_near_route(stay, a, gap) }
}

// `stay` is one of theirs, and at most a step from one that's near my route.
spec fn is_relevant(stay: Stay, mine: Route, theirs: Route, gap: Int) -> Bool {
  any i in 0..theirs.stays.size {
    theirs.stays[i] == stay and any k in 0..theirs.stays.size {
      i - 1 <= k <= i + 1 and is_near_route(theirs.stays[k], mine, gap)
    }
  }
}

// Returns none if the routes never come close. The stretch is a part of `theirs`: its stays that
// are close to mine, with one more on each side to show where it comes from and where it goes.
pub fn find(mine: Route, theirs: Route, gap: Gap) -> Conflict? {
  claim (result is not none) == come_close(mine, theirs, gap)
  claim if result is some(found) {
    every stay in theirs.stays {
      if is_near_route(stay, mine, gap) { found.stretch.has(stay) }
    }
  }

  claim if result is some(found) {
    every stay in found.stretch { is_relevant(stay, mine, theirs, gap) }
  }

  // No meeting is more severe than the conflict says.
  claim every i in 0..theirs.stays.size {
    every j in 0..mine.stays.size {
      severity(meeting(theirs.stays, i, mine.stays, j, gap)) <= severity(result?.kind)
    }
  }

  kinds = List.filled_by(theirs.stays.size, i => worst_meeting(mine, theirs, i, gap))
  var worst: Kind? = none
  for i, kind in kinds {
    invariant every k in 0..i { severity(kinds[k]) <= severity(worst) }
    invariant worst is none or any k in 0..i { kinds[k] == worst }

    worst = more_severe(worst, kind)
  }

  kind = try worst
  var stretch = List<Stay>()
  for i, stay in theirs.stays {
    if is_in_stretch(kinds, i) { stretch.push(stay) }
  }

  Conflict { kind, stretch }
}

// Stops at the first meeting, so it's quicker than `find`.
pub fn exists(mine: Route, theirs: Route, gap: Gap) -> Bool {
  claim result == come_close(mine, theirs, gap)

  theirs.stays.any(stay => mine.visits_to(stay.cell).any(j => are_close(stay, mine.stays[j], gap)))
}

fn is_in_stretch(kinds: [Kind?], i: Int) -> Bool {
  kinds[i] is not none
    or (i > 0 and kinds[i - 1] is not none)
    or (i + 1 < kinds.size and kinds[i + 1] is not none)
}

fn more_severe(a: Kind?, b: Kind?) -> Kind? {
  if severity(a) < severity(b) { b } else { a }
}

fn severity(kind: Kind?) -> Int { kind?.severity else 0 }

// The most severe way in which their stay `i` meets any of mine.
fn worst_meeting(mine: Route, theirs: Route, i: Int, gap: Gap) -> Kind? {
  require 0 <= i < theirs.stays.size
  claim (result is not none) == is_near_route(theirs.stays[i], mine, gap)
  claim every j in 0..mine.stays.size {
    severity(meeting(theirs.stays, i, mine.stays, j, gap)) <= severity(result)
  }

  visits = mine.visits_to(theirs.stays[i].cell)
  var worst: Kind? = none
  for done, j in visits {
    invariant every k in visits[..done] {
      severity(meeting(theirs.stays, i, mine.stays, k, gap)) <= severity(worst)
    }

    worst = more_severe(worst, meeting(theirs.stays, i, mine.stays, j, gap))
  }

  worst
}

// How the stays `a[i]` and `b[j]` meet, if they do. A swap counts in the cell that `a` leaves.
fn meeting(a: [Stay], i: Int, b: [Stay], j: Int, gap: Gap) -> Kind? {
  if not are_close(a[i], b[j], gap) { return none }
  if leaves_against(a, i, b, j, gap) { return :head_on }
  if arrives_before_end(a[i], b[j]) and arrives_before_end(b[j], a[i]) { return :same_cell }
  :following
}

// This is true of a swap even with a gap of 0, as one robot enters just as the other leaves.
pub fn are_close(a: Stay, b: Stay, gap: Gap) -> Bool {
  claim result == near(a, b, gap)

  a.cell == b.cell and not is_gone_before(a, b, gap) and not is_gone_before(b, a, gap)
}

fn is_gone_before(first: Stay, second: Stay, gap: Gap) -> Bool {
  first.until is some(until) and until + gap < second.from
}

fn arrives_before_end(arriving: Stay, other: Stay) -> Bool {
  until = other.until else return true
  arriving.from < until
}

// Whether `a` leaves its stay `i` for the cell that `b` comes from, at about the time that it does.
fn leaves_against(a: [Stay], i: Int, b: [Stay], j: Int, gap: Gap) -> Bool {
  i + 1 < a.size
    and j > 0
    and a[i + 1].cell == b[j - 1].cell
    and (a[i + 1].from - b[j].from).abs() <= gap
}
