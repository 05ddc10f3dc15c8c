// When one cell is taken, and when it's free.

// Both ends are included.
pub data Period { from: Int, until: Int }

// A period that lies within another is left out, so they're in order by both of their ends.
pub type Timeline { periods: List<Period> }

pub fn Timeline.new(take periods: List<Period>) -> Timeline {
  periods.sort_by_int(period => period.from)
  var kept = List<Period>()
  for period in periods {
    if kept.last() is some(last) and period.until <= last.until { continue }
    kept.push(period)
  }

  Timeline { periods: kept }
}

// The earliest time from which the cell is free all the way to `until`.
pub fn Timeline.free_from(self, until: Int) -> Int {
  begun = @periods.partition_point(period => period.from <= until)
  if begun == 0 { 0 } else { @periods[begun - 1].until + 1 }
}
