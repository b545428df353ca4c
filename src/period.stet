// Periods of time. Times are seconds since 1970.

// The seconds from `start` up to, but not including, `end`.
pub data Period { start: Int, end: Int }

pub fn Period.seconds(self) -> Int { @end - @start }

pub spec fn covers(periods: [Period], second: Int) -> Bool {
  any period in periods { period.start <= second < period.end }
}

// Whether they go from `start` to `end`, with no gap and no overlap.
pub spec fn run_from(periods: [Period], start: Int, end: Int) -> Bool {
  if periods.size == 0 { return start == end }
  periods[0].start == start
    and periods[periods.size - 1].end == end
    and (every period in periods { start <= period.start < period.end <= end })
    and every i in 1..periods.size { periods[i - 1].end == periods[i].start }
}
