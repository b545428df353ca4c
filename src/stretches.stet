// A set of seconds that grows and shrinks at its end.
import ./period { Period, covers }

pub type Stretches { periods: List<Period> = [] }
  claim are_in_order(@periods)

spec fn are_in_order(periods: [Period]) -> Bool {
  every i, period in periods {
    period.start < period.end and every j in 0..i { periods[j].end < period.start }
  }
}

pub fn Stretches.new() -> Stretches { Stretches {} }

pub spec fn Stretches.has(self, second: Int) -> Bool { covers(@periods, second) }

pub spec fn Stretches.are_within(self, start: Int, end: Int) -> Bool {
  every period in @periods { start <= period.start and period.end <= end }
}

pub fn Stretches.push(edit self, period: Period) {
  proved require period.start < period.end,
    every earlier in @periods { earlier.end <= period.start }
  claim every second: Int {
    @has(second) == ((old self).has(second) or period.start <= second < period.end)
  }

  if edit @periods.last() is some(last) and last.end == period.start {
    last.end = period.end
  } else {
    @periods.push(period)
  }
}

// Forgets the seconds from `end` on.
pub fn Stretches.rewind(edit self, end: Int) {
  claim every second: Int { @has(second) == ((old self).has(second) and second < end) }

  @periods.truncate(@periods.partition_point(period => period.start < end))
  if edit @periods.last() is some(last) { last.end = min(last.end, end) }
}

pub fn Stretches.seconds(self) -> Int {
  claim every start: Int, end: Int {
    if @are_within(start, end) {
      result == range_list(start, end).count(second => @has(second))
    }
  } by {
    lengths_add_up(@periods, start, end)
  }

  @periods.sum(period => period.end - period.start)
}

proof fn lengths_add_up(periods: [Period], start: Int, end: Int) {
  require are_in_order(periods),
    every period in periods { start <= period.start and period.end <= end }
  claim periods.sum(period => period.end - period.start)
    == range_list(start, end).count(second => covers(periods, second))

  if periods.last() is some(last) {
    earlier = periods[..periods.size - 1]
    lengths_add_up(earlier, start, last.start)
    prove range_list(last.start, last.end).count(second => covers(periods, second))
      == last.end - last.start
    prove range_list(last.end, end).count(second => covers(periods, second)) == 0
  }
}
