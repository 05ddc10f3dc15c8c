// When one cell is taken, and when it's free.

// Both ends are included.
pub data Period { from: Int, until: Int }

// A period that lies within another is left out, so they're in order by both of their ends.
pub type Timeline { pub readonly periods: List<Period> }
  claim is_in_order(@periods)

spec fn is_in_order(periods: [Period]) -> Bool {
  every j in 0..periods.size {
    every i in 0..j {
      periods[i].from <= periods[j].from and periods[i].until < periods[j].until
    }
  }
}

pub spec fn avoids(periods: [Period], from: Int, until: Int) -> Bool {
  every period in periods { period.until < from or until < period.from }
}

pub spec fn Timeline.stands_for(self, periods: [Period]) -> Bool {
  every from: Int {
    every until: Int {
      avoids(@periods, from, until) == avoids(periods, from, until)
    }
  }
}

pub fn Timeline.new(take periods: List<Period>) -> Timeline {
  claim result.stands_for(old periods)

  periods.sort_by_int(period => period.from)
  var kept = List<Period>()
  for i, period in periods {
    invariant is_in_order(kept) and every each_kept in kept { periods[..i].has(each_kept) }
    invariant every done in periods[..i] {
      any cover in kept { cover.from <= done.from and done.until <= cover.until }
    }

    if kept.last() is some(last) and period.until <= last.until { continue }
    kept.push(period)
  }

  Timeline { periods: kept }
}

// The earliest time from which the cell is free all the way to `until`.
pub fn Timeline.free_from(self, until: Int) -> Int {
  claim every from: Int {
    from < 0 or avoids(@periods, from, until) == (result <= from)
  }

  begun = @periods.partition_point(period => period.from <= until)
  if begun == 0 { 0 } else { @periods[begun - 1].until + 1 }
}
