// Cuts a period into phases, during each of which neither a service's needs nor any of their
// parts changes.
import ./criteria { Criteria }
import ./histories { Histories }
import ./period { Period, covers }
import ./verdict { PartState }
import ./windows { is_open, next_edge, touching }

// The parts are those that are needed then, in the order of those needs.
pub data Phase { period: Period, parts: List<PartState> }

// A part's state from some second on, and the first second at which it may be different.
data Steady { state: PartState, until: Int }

pub spec fn state_at(
  part: Text,
  criteria: Criteria,
  histories: Histories,
  second: Int,
) -> PartState {
  PartState {
    health: if histories.get(part) is some(known) {
      known.health_at(criteria.trust, second)
    } else {
      :unknown
    },
    is_in_maintenance: is_maintained(part, criteria, second),
  }
}

pub spec fn states_at(criteria: Criteria, histories: Histories, second: Int) -> [PartState] {
  criteria.setups.in_force(second).parts.map(part => state_at(part, criteria, histories, second))
}

spec fn is_maintained(part: Text, criteria: Criteria, second: Int) -> Bool {
  covers(criteria.maintenance, second) or covers(criteria.windows_of(part), second)
}

// Whether these windows say just when the part is in maintenance, all through the period.
spec fn are_windows_of(windows: [Period], part: Text, criteria: Criteria, period: Period) -> Bool {
  every second in period.start..period.end {
    covers(windows, second) == is_maintained(part, criteria, second)
  }
}

pub spec fn Phase.is_true_of(self, criteria: Criteria, histories: Histories) -> Bool {
  @period.start < @period.end and every second in @period.start..@period.end {
    states_at(criteria, histories, second) == @parts
      and criteria.setups.in_force(second) == criteria.setups.in_force(@period.start)
  }
}

// Gives a period's phases one at a time. A month can have millions, each with the state of every
// part, so a list of them could take gigabytes.
pub type Walk { pub readonly rest: Period, era: Era }

// The time until the needs next change or the walk ends, and the parts that are needed in it.
// Checks from after it aren't looked at, since their part may not be needed then.
data Era { end: Int, parts: List<TrackedPart> }

// Its windows are only those that touch the era, since every look-up goes through them, and a file
// can have years of them.
data TrackedPart { windows: List<Period>, steady: Steady }

pub spec fn Walk.is_true_of(self, criteria: Criteria, histories: Histories) -> Bool {
  @era.end <= @rest.end
    and (@era.end <= @rest.start or @era.is_true_from(@rest.start, criteria, histories))
}

spec fn Era.is_true_from(self, start: Int, criteria: Criteria, histories: Histories) -> Bool {
  setup = criteria.setups.in_force(start)
  rest = Period { start, end: @end }
  (every second in start..@end { criteria.setups.in_force(second) == setup })
    and @parts.size == setup.parts.size
    and every i, name in setup.parts { @parts[i].is_true_of(name, criteria, histories, rest) }
}

spec fn TrackedPart.is_true_of(
  self,
  name: Text,
  criteria: Criteria,
  histories: Histories,
  rest: Period,
) -> Bool {
  opaque
  are_windows_of(@windows, name, criteria, rest) and every second in rest.start..@steady.until {
    state_at(name, criteria, histories, second) == @steady.state
  }
}

pub fn Walk.new(criteria: Criteria, histories: Histories, period: Period) -> Walk {
  proved require period.start < period.end
  claim result.rest == period and result.is_true_of(criteria, histories)

  Walk { rest: period, era: first_era(criteria, histories, period) }
}

pub fn Walk.is_done(self) -> Bool { @rest.start >= @rest.end }

// Only the parts whose known state has run out are looked up again, so each check is visited once.
pub fn Walk.next(edit self, criteria: Criteria, histories: Histories) -> Phase {
  proved require not @is_done(), @is_true_of(criteria, histories)
  claim @is_true_of(criteria, histories) and result.is_true_of(criteria, histories)

  // The phase and what's left make up what was left before.
  claim result.period.start == old @rest.start
    and result.period.end == @rest.start
    and @rest.start <= @rest.end
    and @rest.end == old @rest.end

  if @era.end <= @rest.start { @era = first_era(criteria, histories, @rest) }

  names = criteria.setups.at(@rest.start).parts
  unchanged = Period { start: @rest.start, end: @era.end }
  var end = unchanged.end
  for index, name in names {
    invariant @rest.start < end <= unchanged.end
      and every i in 0..index { end <= @era.parts[i].steady.until }
    invariant @era.end == unchanged.end and @era.is_true_from(@rest.start, criteria, histories)

    edit part = @era.parts[index]
    if part.steady.until <= unchanged.start {
      part.steady = look_up(name, part.windows, criteria, histories, unchanged)
    }

    end = min(end, part.steady.until)
  }

  start = replace(edit @rest.start, end)
  Phase { period: Period { start, end }, parts: @era.parts.map(part => part.steady.state) }
}

pub fn states_in(criteria: Criteria, histories: Histories, second: Int) -> List<PartState> {
  claim result == states_at(criteria, histories, second)

  var walk = Walk.new(criteria, histories, Period { start: second, end: second + 1 })
  walk.next(criteria, histories).parts
}

// Each of its parts is looked up as it is at the start of `rest`.
fn first_era(criteria: Criteria, histories: Histories, rest: Period) -> Era {
  proved require rest.start < rest.end
  claim rest.start < result.end <= rest.end and result.is_true_from(rest.start, criteria, histories)

  period = Period { start: rest.start, end: criteria.setups.next_change(rest) }
  shared_by_all = touching(criteria.maintenance, period)
  parts = criteria.setups.at(period.start).parts.map(name => {
    windows = shared_by_all + touching(criteria.windows_of(name), period)
    steady = look_up(name, windows, criteria, histories, period)
    TrackedPart { windows, steady }
  })

  Era { end: period.end, parts }
}

fn look_up(
  part: Text,
  windows: [Period],
  criteria: Criteria,
  histories: Histories,
  rest: Period,
) -> Steady {
  proved require rest.start < rest.end, are_windows_of(windows, part, criteria, rest)
  claim rest.start < result.until
  claim every second in rest.start..result.until {
    state_at(part, criteria, histories, second) == result.state
  }

  is_in_maintenance = is_open(windows, rest.start)
  until = next_edge(windows, rest)
  known = histories.get(part)
    else return Steady { state: PartState { health: :unknown, is_in_maintenance }, until }
  reading = known.reading(criteria.trust, rest.start, until)
  Steady { state: PartState { health: reading.health, is_in_maintenance }, until: reading.until }
}
