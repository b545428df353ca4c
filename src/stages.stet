// Explains an outage, or a stretch of unknown time, one stage after another.
import ./cause
import ./criteria { Criteria }
import ./histories { Histories }
import ./need { Need }
import ./news { News, agree_before, first_touched, is_touched, same_checks_same_states }
import ./period { Period, run_from }
import ./phases { Walk, states_at, states_in }
import ./service { Service }
import ./setups { Setup }
import ./timeline { Span, is_waived_at, verdict_at }
import ./verdict { PartState, Verdict, is_all_up_outside_maintenance, is_waived }
import ./wording { formula }

// A stretch of an outage that has one explanation.
pub data Stage { period: Period, explanation: Text }

// What an explanation says, before it's put into words.
type Finding =
  | unchecked(names: List<Text>, raises_no_doubt: Bool)
  | failed(enough: Need, excused: List<Text>)

// The stages of the part of an outage that has been explained so far. There can be a million, each
// naming hundreds of parts, so only their periods are kept, and `stage` finds the words again.
pub type Stages { pub readonly span: Span, pub readonly periods: List<Period> = [] }
  claim run_from(@periods, @span.period.start, @span.period.end)

// Each stage has one explanation all through, and a new one begins only where that changes.
pub spec fn Stages.are_true_of(self, criteria: Criteria, histories: Histories) -> Bool {
  every i, period in @periods {
    explanation = explanation_at(criteria, histories, @span.verdict, period.start)
    (every second in period.start..period.end {
      explanation_at(criteria, histories, @span.verdict, second) == explanation
    })
      and (i == 0
        or explanation_at(criteria, histories, @span.verdict, @periods[i - 1].start) != explanation)
  }
}

pub fn Stages.new(start: Int, verdict: Verdict) -> Stages {
  Stages { span: Span { period: Period { start, end: start }, verdict } }
}

// It looks up one second of each part, so it's cheap enough to call for each frame.
pub fn Stages.stage(self, index: Size, criteria: Criteria, histories: Histories) -> Stage {
  require index < @periods.size
  claim result.period == @periods[index]
  claim result.explanation
    == explanation_at(criteria, histories, @span.verdict, result.period.start)

  // Its words are the explanation of every second in it.
  claim if @are_true_of(criteria, histories) {
    every second in result.period.start..result.period.end {
      result.explanation == explanation_at(criteria, histories, @span.verdict, second)
    }
  }

  period = @periods[index]
  states = states_in(criteria, histories, period.start)
  setup = criteria.setups.at(period.start)
  Stage { period, explanation: explanation_of(setup, states, @span.verdict) }
}

// Explains the seconds before `end` that haven't been yet. They must all have the span's verdict.
pub fn Stages.advance(edit self, criteria: Criteria, histories: Histories, end: Int) {
  claim @span.verdict == old @span.verdict and @span.period.start == old @span.period.start
  claim @span.period.end == max(old @span.period.end, end)
  claim if (old self).are_true_of(criteria, histories) { @are_true_of(criteria, histories) }

  if end <= @span.period.end { return }
  var latest: Text? = none
  if not @periods.is_empty() {
    latest = @stage(@periods.size - 1, criteria, histories).explanation
  }

  var walk = Walk.new(criteria, histories, Period { start: @span.period.end, end })
  while not walk.is_done() {
    invariant @span.period.end == walk.rest.start
      and @span.period.end <= end
      and walk.rest.end == end
    invariant if @periods.last() is some(last) {
      latest == explanation_at(criteria, histories, @span.verdict, last.start)
    }

    phase = walk.next(criteria, histories)
    setup = criteria.setups.at(phase.period.start)
    explanation = explanation_of(setup, phase.parts, @span.verdict)
    prove every second in phase.period.start..phase.period.end {
      explanation_at(criteria, histories, @span.verdict, second) == explanation
    }

    @span.period.end = phase.period.end
    if explanation == latest {
      @periods[@periods.size - 1].end = phase.period.end
    } else {
      @periods.push(phase.period)
      latest = explanation
    }
  }
}

// Forgets the explanations from `second` on.
pub fn Stages.rewind(edit self, second: Int) {
  claim @span.verdict == old @span.verdict and @span.period.start == old @span.period.start
  claim @span.period.end == max(@span.period.start, min(old @span.period.end, second))
  claim every criteria: Criteria, histories: Histories {
    if (old self).are_true_of(criteria, histories) { @are_true_of(criteria, histories) }
  }

  if second >= @span.period.end { return }
  @span.period.end = max(@span.period.start, second)
  kept = @periods.partition_point(period => period.start < second)
  @periods.truncate(kept)
  if kept > 0 { @periods[kept - 1].end = second }
}

// Forgets the explanations from the first that these new checks could change.
pub fn Stages.forget_touched(edit self, criteria: Criteria, news: News) {
  claim @span.verdict == old @span.verdict and @span.period.start == old @span.period.start
  claim @span.period.end == old @span.period.end or is_touched(criteria, news, @span.period.end)
  claim every before: Histories, after: Histories {
    if (old self).are_true_of(criteria, before) and agree_before(before, after, news) {
      @are_true_of(criteria, after)
    }
  } by {
    stays_true(self, criteria, before, after, news)
  }

  @rewind(first_touched(criteria, news, @span.period))
}

// The stages that no new check touches are still true.
proof fn stays_true(
  stages: Stages,
  criteria: Criteria,
  before: Histories,
  after: Histories,
  news: News,
) {
  spec period = stages.span.period

  require stages.are_true_of(criteria, before), agree_before(before, after, news)
  require every second in period.start..period.end { not is_touched(criteria, news, second) }

  claim stages.are_true_of(criteria, after)

  prove every second in period.start..period.end {
    states_at(criteria, before, second) == states_at(criteria, after, second)
  } by {
    same_checks_same_states(criteria, before, after, news, second)
  }
}

// With the claims on `Service.change` and `Service.retire`, this says that adding either never
// alters how an earlier second is counted or explained.
pub proof fn the_past_is_kept(before: Service, after: Service, histories: Histories, second: Int) {
  spec verdict = verdict_at(before.criteria, histories, second)

  require after.is_same_at(before, second)

  claim verdict_at(after.criteria, histories, second) == verdict
  claim is_waived_at(after.criteria, histories, second)
    == is_waived_at(before.criteria, histories, second)
  claim explanation_at(after.criteria, histories, verdict, second)
    == explanation_at(before.criteria, histories, verdict, second)

  prove states_at(after.criteria, histories, second)
    == states_at(before.criteria, histories, second)
}

pub spec fn explanation_at(
  criteria: Criteria,
  histories: Histories,
  verdict: Verdict,
  second: Int,
) -> Text {
  opaque
  explanation_of(criteria.setups.in_force(second), states_at(criteria, histories, second), verdict)
}

fn explanation_of(setup: Setup, states: [PartState], verdict: Verdict) -> Text {
  match finding_of(setup, states, verdict) {
    :unchecked(names, raises_no_doubt) => {
      text = "No usable check: {names.join(", ")}"
      if raises_no_doubt { "{text}\nIn maintenance, so not held against the promise" } else { text }
    }
    :failed(enough, excused) => {
      text = "Enough to cause it: {formula(enough, setup.parts)}"
      if excused.is_empty() { text } else { "{text}\nDown for maintenance: {excused.join(", ")}" }
    }
  }
}

fn finding_of(setup: Setup, states: [PartState], verdict: Verdict) -> Finding {
  claim (result is :unchecked(_, _)) == (verdict == :unknown)

  // Unknown time names each part that had no usable check, and no other, and says if it's waived.
  claim if result is :unchecked(names, raises_no_doubt) {
    are_names_of(names, setup.parts, states.map(state => state.health == :unknown))
      and raises_no_doubt == is_all_up_outside_maintenance(states)
  }

  // An outage gives its proved cause, and excuses just the parts that were down in maintenance.
  claim if result is :failed(enough, excused) {
    cause.explain(setup.need, states, verdict) == enough
      and are_names_of(
        excused,
        setup.parts,
        states.map(state => state.health == :down and state.is_in_maintenance),
      )
  }

  if verdict is :unknown {
    names = names_where(setup, states, part => part.health is :unknown)
    return :unchecked(names, is_waived(verdict, states))
  }

  :failed(
    cause.explain(setup.need, states, verdict) else panic("every outage has a cause"),
    names_where(setup, states, part => part.health is :down and part.is_in_maintenance),
  )
}

spec fn are_names_of(names: [Text], parts: [Text], is_wanted: [Bool]) -> Bool {
  every name: Text {
    names.has(name) == any i, part in parts { part == name and is_wanted.get(i) == true }
  }
}

fn names_where(setup: Setup, states: [PartState], is_wanted: fn(PartState) -> Bool) -> List<Text> {
  var names = List<Text>()
  for index, part in setup.parts {
    if is_wanted(states[index]) { names.push(part) }
  }

  names
}
