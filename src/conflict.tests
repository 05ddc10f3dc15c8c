import ./helpers { drive, stay }
import ./route { Time }

// The kind of the conflict, which has to be the same from both sides.
fn kind_between(a: Route, b: Route, gap: Gap) -> Kind? {
  kind = find(a, b, gap)?.kind
  expect find(b, a, gap)?.kind == kind
  kind
}

fn eastward(start: Time) -> Route { drive(start, [(0, 1), (1, 1), (2, 1)]) }

fn southward(start: Time) -> Route { drive(start, [(1, 0), (1, 1), (1, 2)]) }

test "crossing routes share a cell, follow each other or are apart, by their timing" {
  expect kind_between(eastward(0), southward(each(0, 999)), 500) == :same_cell
  expect kind_between(eastward(0), southward(each(1000, 1500)), 500) == :following
  expect kind_between(eastward(0), southward(1501), 500) is none
}

test "a swap is a conflict even with no margin at all" {
  expect kind_between(drive(0, [(0, 0), (1, 0)]), drive(0, [(1, 0), (0, 0)]), 0) == :head_on
}

test "a swap whose moves are further apart than the gap is a shared cell" {
  east = drive(0, [(0, 0), (1, 0)])
  expect kind_between(east, drive(500, [(1, 0), (0, 0)]), 500) == :head_on
  expect kind_between(east, drive(501, [(1, 0), (0, 0)]), 500) == :same_cell
}

test "robots in parallel lanes are apart" {
  expect kind_between(eastward(0), drive(0, [(0, 2), (1, 2), (2, 2)]), 500) is none
}

test "a parked robot is in the way however much later another comes" {
  expect kind_between(drive(0, [(1, 1)]), southward(9_000_000_000_000), 0) == :same_cell
}

test "a second visit to a cell counts as much as the first" {
  out_and_back = drive(0, [(1, 1), (2, 1), (3, 1), (2, 1), (1, 1), (0, 1)])
  expect kind_between(out_and_back, southward(3000), 0) == :same_cell
}

test "the stretch has each meeting and a step on each side, but not the way between them" {
  aisle = drive(0, List.filled_by(10, x => (u16(x), u16(1))))
  detour = [(1, 0), (1, 1), (1, 2), (2, 2), (3, 2), (4, 2), (5, 2), (6, 2), (7, 2), (7, 1), (7, 0)]
  conflict =
    find(drive(0, detour.map(((x, y)) => (u16(x), u16(y)))), aisle, 1000) else panic("no conflict")

  expect conflict.kind == :same_cell
  expect conflict.stretch.map(each_stay => each_stay.cell.x) == [0, 1, 2, 6, 7, 8]
  expect conflict.stretch[1] == stay(1, 1, 1000, 2000)
}
