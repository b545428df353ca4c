// Cuts a period into phases, during each of which none of a service's parts changes.
import ./history { History, same_checks_same_health }
import ./service { Part, PartState, Period, Service }

// Each part's history, by its name. A part that has never been checked needn't have one.
pub type Histories = Map<Text, History>

pub data Phase { period: Period, parts: List<PartState> }

// A part's state from some second on, and the first second at which it may be different.
data Steady { state: PartState, until: Int }

pub spec fn has_check(histories: Histories, name: Text, at: Int, has_passed: Bool) -> Bool {
  histories.get(name) is some(known) and known.has(at, has_passed)
}

// Whether both have the same checks before `limit`, or the same checks altogether if it's none.
pub spec fn agree_before(a: Histories, b: Histories, limit: Int?) -> Bool {
  every name: Text, at: Int, has_passed: Bool {
    (limit is some(second) and at >= second)
      or has_check(a, name, at, has_passed) == has_check(b, name, at, has_passed)
  }
}

pub spec fn state_at(part: Part, histories: Histories, trust: Int, second: Int) -> PartState {
  PartState {
    health: if histories.get(part.name) is some(known) {
      known.health_at(trust, second)
    } else {
      :unknown
    },
    is_in_maintenance: covers(part.maintenance, second),
  }
}

pub spec fn states_at(service: Service, histories: Histories, second: Int) -> [PartState] {
  service.parts.map(part => state_at(part, histories, service.trust, second))
}

spec fn covers(windows: [Period], second: Int) -> Bool {
  any window in windows { window.start <= second < window.end }
}

pub fn phases_of(service: Service, histories: Histories, period: Period) -> List<Phase> {
  require period.start < period.end
  claim result.size > 0
    and result[0].period.start == period.start
    and result[result.size - 1].period.end == period.end
  claim every i in 1..result.size { result[i - 1].period.end == result[i].period.start }
  claim every phase in result { phase.is_true_of(service, histories) }

  var phases = List<Phase>(), at = period.start
  var known =
    List.filled(service.parts.size, Steady { state: PartState { health: :unknown }, until: at })
  while at < period.end {
    invariant if phases.size == 0 {
      at == period.start
    } else {
      phases[0].period.start == period.start and phases[phases.size - 1].period.end == at
    }

    phase = next_phase(edit known, service, histories, Period { start: at, end: period.end })
    at = phase.period.end
    phases.push(phase)
  }

  phases
}

pub spec fn Phase.is_true_of(self, service: Service, histories: Histories) -> Bool {
  @period.start < @period.end and every second in @period.start..@period.end {
    states_at(service, histories, second) == @parts
  }
}

spec fn holds_from(known: [Steady], service: Service, histories: Histories, start: Int) -> Bool {
  known.size == service.parts.size and every i in 0..known.size {
    every second in start..known[i].until {
      state_at(service.parts[i], histories, service.trust, second) == known[i].state
    }
  }
}

// Only the parts whose known state has run out are looked up again, so each check is visited once.
fn next_phase(
  edit known: List<Steady>,
  service: Service,
  histories: Histories,
  rest: Period,
) -> Phase {
  proved require rest.start < rest.end, holds_from(known, service, histories, rest.start)
  claim holds_from(known, service, histories, rest.start)
  claim result.period.start == rest.start and result.period.end <= rest.end
  claim result.is_true_of(service, histories)

  var end = rest.end
  for index, part in service.parts {
    invariant rest.start < end <= rest.end and every i in 0..index { end <= known[i].until }

    if known[index].until <= rest.start {
      known[index] = look_up(part, histories, service.trust, rest)
    }

    end = min(end, known[index].until)
  }

  Phase { period: Period { start: rest.start, end }, parts: known.map(steady => steady.state) }
}

fn look_up(part: Part, histories: Histories, trust: Int, rest: Period) -> Steady {
  proved require rest.start < rest.end
  claim rest.start < result.until
  claim every second in rest.start..result.until {
    state_at(part, histories, trust, second) == result.state
  }

  is_in_maintenance = part.maintenance.any(window => window.start <= rest.start < window.end)
  until = next_edge(part.maintenance, rest)
  known = histories.get(part.name)
    else return Steady { state: PartState { health: :unknown, is_in_maintenance }, until }
  reading = known.reading(trust, rest.start, until)
  Steady { state: PartState { health: reading.health, is_in_maintenance }, until: reading.until }
}

// Returns the next time that a window opens or closes, or else the end of `rest`.
fn next_edge(windows: [Period], rest: Period) -> Int {
  proved require rest.start < rest.end
  claim rest.start < result
  claim every second in rest.start..result {
    covers(windows, second) == covers(windows, rest.start)
  }

  var edge = rest.end
  for window in windows {
    if rest.start < window.start < edge { edge = window.start }
    if rest.start < window.end < edge { edge = window.end }
  }

  edge
}

// A check changes nothing before its own time.
pub proof fn same_checks_same_states(
  service: Service,
  a: Histories,
  b: Histories,
  limit: Int?,
  second: Int,
) {
  require agree_before(a, b, limit), if limit is some(end) { second < end }
  claim states_at(service, a, second) == states_at(service, b, second)

  prove every part in service.parts {
    state_at(part, a, service.trust, second) == state_at(part, b, service.trust, second)
  } by {
    same_checks_same_health(
      a.get(part.name) else History.new(),
      b.get(part.name) else History.new(),
      service.trust,
      second,
    )
  }
}
