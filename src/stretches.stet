// A set of seconds that grows and shrinks at its end.
import ./service { Period }

pub type Stretches { periods: List<Period> = [] }
  claim every period in @periods { period.start < period.end }
  claim every i in 0..@periods.size {
    every j in 0..i { @periods[j].end < @periods[i].start }
  }

pub fn Stretches.new() -> Stretches { Stretches {} }

pub spec fn Stretches.has(self, second: Int) -> Bool {
  any period in @periods { period.start <= second < period.end }
}

// The period has to come after all that's there.
pub fn Stretches.push(edit self, period: Period) {
  claim every second: Int {
    @has(second) == ((old self).has(second) or period.start <= second < period.end)
  }

  if edit @periods.last() is some(last) and last.end == period.start {
    last.end = period.end
  } else {
    @periods.push(period)
  }
}

// Forgets the seconds from `end` on.
pub fn Stretches.rewind(edit self, end: Int) {
  claim every second: Int { @has(second) == ((old self).has(second) and second < end) }

  @periods.truncate(@periods.partition_point(period => period.start < end))
  if edit @periods.last() is some(last) { last.end = min(last.end, end) }
}

pub fn Stretches.seconds(self) -> Int { @periods.sum(period => period.seconds()) }
