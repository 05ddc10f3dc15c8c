type Tick = Int where 0 <= it <= 12

test "a cell is free from just after the last period that has begun, in whatever order they came" (
  spans: List<(Tick, Tick)>,
  from: Tick,
  length: Tick,
) {
  periods = spans.map(((start, size)) => Period { from: 2 * start, until: 2 * start + size / 3 })
  is_taken = periods.any(period => period.from <= from + length and from <= period.until)
  expect (from < Timeline(periods).free_from(from + length)) == is_taken
}

test "a long period outlasts the short ones that begin after it" {
  timeline = Timeline([Period { from: 20, until: 30 }, Period { from: 10, until: 90 }])
  expect timeline.free_from(9) == 0
  expect timeline.free_from(each(10, 25, 50, 100)) == 91
}
