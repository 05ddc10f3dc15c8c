import ./helpers { drive }

test "a robot is found by place and time, and leaves nothing behind" {
  out_and_back = drive(0, [(0, 0), (1, 0), (0, 0), (0, 1)])
  var index = CellIndex()
  index.add(7, out_and_back)
  expect index.robots_near(drive(each(0, 3000), [(0, 0)]), 0) == Set.of([7])
  expect index.robots_near(drive(3001, [(0, 0)]), 0).is_empty()
  expect index.robots_near(drive(0, [(5, 5)]), 0).is_empty()

  index.remove(7, out_and_back)
  expect index.cells.is_empty()
}
