// Cuts a period into phases, during each of which neither a service's needs nor any of their
// parts changes.
import ./criteria { Criteria }
import ./histories { Histories }
import ./period { Period, covers }
import ./verdict { PartState }
import ./windows { is_open, next_edge, touching }

// The parts are those that are needed then, in the order of those needs.
pub data Phase { period: Period, parts: List<PartState> }

// A part's state from some second on, and the first second at which it may be different.
data Steady { state: PartState, until: Int }

pub spec fn state_at(
  part: Text,
  criteria: Criteria,
  histories: Histories,
  second: Int,
) -> PartState {
  PartState {
    health: if histories.get(part) is some(known) {
      known.health_at(criteria.trust, second)
    } else {
      :unknown
    },
    is_in_maintenance: is_maintained(part, criteria, second),
  }
}

pub spec fn states_at(criteria: Criteria, histories: Histories, second: Int) -> [PartState] {
  criteria.setups.in_force(second).parts.map(part => state_at(part, criteria, histories, second))
}

spec fn is_maintained(part: Text, criteria: Criteria, second: Int) -> Bool {
  covers(criteria.maintenance, second) or covers(criteria.windows_of(part), second)
}

// Whether these windows say just when the part is in maintenance, all through the period.
spec fn are_windows_of(windows: [Period], part: Text, criteria: Criteria, period: Period) -> Bool {
  every second in period.start..period.end {
    covers(windows, second) == is_maintained(part, criteria, second)
  }
}

pub spec fn Phase.is_true_of(self, criteria: Criteria, histories: Histories) -> Bool {
  @period.start < @period.end and every second in @period.start..@period.end {
    states_at(criteria, histories, second) == @parts
      and criteria.setups.in_force(second) == criteria.setups.in_force(@period.start)
  }
}

// Gives a period's phases one at a time. A month can have millions, each with the state of every
// part, so a list of them could take gigabytes.
pub type Walk {
  pub readonly rest: Period,
  next_change: Int,

  // These are for each of the parts that are needed until `next_change`. Its windows are only those
  // that touch that time, since every look-up goes through them, and a file can have years of them.
  known: List<Steady> = [],
  windows: List<List<Period>> = [],
}

pub spec fn Walk.is_true_of(self, criteria: Criteria, histories: Histories) -> Bool {
  setup = criteria.setups.in_force(@rest.start)
  @next_change <= @rest.start
    or (are_steady(@known, setup.parts, criteria, histories, @rest.start)
      and @windows.size == setup.parts.size
      and (every i, part in setup.parts {
        are_windows_of(@windows[i], part, criteria, Period {
          start: @rest.start,
          end: @next_change,
        })
      })
      and every second in @rest.start..@next_change { criteria.setups.in_force(second) == setup })
}

spec fn are_steady(
  known: [Steady],
  parts: [Text],
  criteria: Criteria,
  histories: Histories,
  start: Int,
) -> Bool {
  known.size == parts.size and every i in 0..known.size {
    every second in start..known[i].until {
      state_at(parts[i], criteria, histories, second) == known[i].state
    }
  }
}

pub fn Walk.new(period: Period) -> Walk {
  claim result.rest == period
    and every criteria: Criteria, histories: Histories { result.is_true_of(criteria, histories) }

  Walk { rest: period, next_change: period.start }
}

pub fn Walk.is_done(self) -> Bool { @rest.start >= @rest.end }

// Only the parts whose known state has run out are looked up again, so each check is visited once.
pub fn Walk.next(edit self, criteria: Criteria, histories: Histories) -> Phase {
  proved require not @is_done(), @is_true_of(criteria, histories)
  claim @is_true_of(criteria, histories) and result.is_true_of(criteria, histories)

  // The phase and what's left make up what was left before.
  claim result.period.start == old @rest.start
    and result.period.end == @rest.start
    and @rest.start <= @rest.end
    and @rest.end == old @rest.end

  parts = criteria.setups.at(@rest.start).parts
  if @next_change <= @rest.start {
    @next_change = criteria.setups.next_change(@rest)
    expired = Steady { state: PartState { health: :unknown }, until: @rest.start }
    @known = List.filled(parts.size, expired)
    @windows = windows_during(parts, criteria, Period { start: @rest.start, end: @next_change })
  }

  // Checks from after the next change aren't looked at, since the part may not be needed then.
  unchanged = Period { start: @rest.start, end: min(@next_change, @rest.end) }
  var end = unchanged.end
  for index, part in parts {
    invariant @rest.start < end <= unchanged.end and every i in 0..index { end <= @known[i].until }
    invariant are_steady(@known, parts, criteria, histories, @rest.start)

    if @known[index].until <= @rest.start {
      @known[index] = look_up(part, @windows[index], criteria, histories, unchanged)
    }

    end = min(end, @known[index].until)
  }

  start = replace(edit @rest.start, end)
  Phase { period: Period { start, end }, parts: @known.map(steady => steady.state) }
}

pub fn states_in(criteria: Criteria, histories: Histories, second: Int) -> List<PartState> {
  claim result == states_at(criteria, histories, second)

  var walk = Walk.new(Period { start: second, end: second + 1 })
  walk.next(criteria, histories).parts
}

fn windows_during(parts: [Text], criteria: Criteria, period: Period) -> List<List<Period>> {
  claim result.size == parts.size
    and every i, part in parts { are_windows_of(result[i], part, criteria, period) }

  shared_by_all = touching(criteria.maintenance, period)
  parts.map(part => shared_by_all + touching(criteria.windows_of(part), period))
}

fn look_up(
  part: Text,
  windows: [Period],
  criteria: Criteria,
  histories: Histories,
  rest: Period,
) -> Steady {
  proved require rest.start < rest.end, are_windows_of(windows, part, criteria, rest)
  claim rest.start < result.until
  claim every second in rest.start..result.until {
    state_at(part, criteria, histories, second) == result.state
  }

  is_in_maintenance = is_open(windows, rest.start)
  until = next_edge(windows, rest)
  known = histories.get(part)
    else return Steady { state: PartState { health: :unknown, is_in_maintenance }, until }
  reading = known.reading(criteria.trust, rest.start, until)
  Steady { state: PartState { health: reading.health, is_in_maintenance }, until: reading.until }
}
