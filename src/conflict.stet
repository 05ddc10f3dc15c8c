// What one robot has to know about another's route.
import ./route { Route, Stay }

// The margin between two robots in one cell, in milliseconds. They conflict unless there's more.
pub type Gap = Int where 0 <= it <= 3_600_000

// How two robots meet. If they meet in several ways, the most severe one names the conflict.
pub table Kind | severity: Int | label: Str {
  following    | 1             | "following"
  same_cell    | 2             | "shared"
  head_on      | 3             | "swap"
}

pub data Conflict { kind: Kind, stretch: List<Stay> }

// Returns none if the routes never come close. The stretch is a part of `theirs`: its stays that
// are close to mine, with one more on each side to show where it comes from and where it goes.
pub fn find(mine: Route, theirs: Route, gap: Gap) -> Conflict? {
  kinds = List.filled_by(theirs.stays.size, i => worst_meeting(mine, theirs, i, gap))
  var worst: Kind? = none
  for kind in kinds { worst = more_severe(worst, kind) }

  kind = try worst
  var stretch = List<Stay>()
  for i, stay in theirs.stays {
    if is_in_stretch(kinds, i) { stretch.push(stay) }
  }

  Conflict { kind, stretch }
}

fn is_in_stretch(kinds: [Kind?], i: Int) -> Bool {
  kinds[i] is not none
    or (i > 0 and kinds[i - 1] is not none)
    or (i + 1 < kinds.size and kinds[i + 1] is not none)
}

fn more_severe(a: Kind?, b: Kind?) -> Kind? {
  if severity(a) < severity(b) { b } else { a }
}

fn severity(kind: Kind?) -> Int { kind?.severity else 0 }

// The most severe way in which their stay `i` meets any of mine.
fn worst_meeting(mine: Route, theirs: Route, i: Int, gap: Gap) -> Kind? {
  var worst: Kind? = none
  for j in mine.visits_to(theirs.stays[i].cell) {
    worst = more_severe(worst, meeting(theirs.stays, i, mine.stays, j, gap))
  }

  worst
}

// How the stays `a[i]` and `b[j]` meet, if they do.
fn meeting(a: [Stay], i: Int, b: [Stay], j: Int, gap: Gap) -> Kind? {
  if not are_close(a[i], b[j], gap) { return none }
  if leaves_against(a, i, b, j, gap) or leaves_against(b, j, a, i, gap) { return :head_on }
  if arrives_before_end(a[i], b[j]) and arrives_before_end(b[j], a[i]) { return :same_cell }
  :following
}

// This is true of a swap even with a gap of 0, as one robot enters just as the other leaves.
pub fn are_close(a: Stay, b: Stay, gap: Gap) -> Bool {
  a.cell == b.cell and not is_gone_before(a, b, gap) and not is_gone_before(b, a, gap)
}

fn is_gone_before(first: Stay, second: Stay, gap: Gap) -> Bool {
  first.until is some(until) and until + gap < second.from
}

fn arrives_before_end(arriving: Stay, other: Stay) -> Bool {
  until = other.until else return true
  arriving.from < until
}

// Whether `a` leaves its stay `i` for the cell that `b` comes from, at about the time that it does.
fn leaves_against(a: [Stay], i: Int, b: [Stay], j: Int, gap: Gap) -> Bool {
  i + 1 < a.size
    and j > 0
    and a[i + 1].cell == b[j - 1].cell
    and (a[i + 1].from - b[j].from).abs() <= gap
}
