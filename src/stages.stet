// Explains an outage, or a stretch of unknown time, one stage after another.
import ./cause
import ./need { Need }
import ./phases { Histories, Walk, agree_before, same_checks_same_states, states_at }
import ./service { PartState, Period, Service, Verdict, is_all_up_outside_maintenance }
import ./setups { Setup }
import ./timeline { Span, is_waived_at, verdict_at }
import ./wording { formula }

// A stretch of an outage that has one explanation.
pub data Stage { period: Period, explanation: Text }

// What an explanation says, before it's put into words.
type Finding =
  | unchecked(names: List<Text>, is_waived: Bool)
  | failed(enough: Need, excused: List<Text>)

// The stages of the part of an outage that has been explained so far.
pub type Stages { pub readonly span: Span, pub readonly list: List<Stage> = [] }
  claim run_from(@list, @span.period.start, @span.period.end)

  // A new stage begins only where the explanation changes.
  claim every i in 1..@list.size { @list[i - 1].explanation != @list[i].explanation }

// Each stage is the explanation of every second in it.
pub spec fn Stages.are_true_of(self, described: Service, histories: Histories) -> Bool {
  every stage in @list { stage.is_true_of(described, histories, @span.verdict) }
}

pub fn Stages.new(start: Int, verdict: Verdict) -> Stages {
  Stages { span: Span { period: Period { start, end: start }, verdict } }
}

// Explains the seconds before `end` that haven't been yet. They must all have the span's verdict.
pub fn Stages.advance(edit self, described: Service, histories: Histories, end: Int) {
  claim @span.verdict == old @span.verdict and @span.period.start == old @span.period.start
  claim @span.period.end == max(old @span.period.end, end)
  claim if (old self).are_true_of(described, histories) { @are_true_of(described, histories) }

  if end <= @span.period.end { return }
  var walk = Walk.new(Period { start: @span.period.end, end })
  while not walk.is_done() {
    invariant @span.period.end == walk.rest.start
      and @span.period.end <= end
      and walk.rest.end == end

    phase = walk.next(described, histories)
    setup = described.setups.at(phase.period.start)
    explanation = explanation_of(setup, phase.parts, @span.verdict)
    @span.period.end = phase.period.end
    if edit @list.last() is some(last) and last.explanation == explanation {
      last.period.end = phase.period.end
    } else {
      @list.push(Stage { period: phase.period, explanation })
    }
  }
}

// Forgets the explanations from `second` on.
pub fn Stages.rewind(edit self, second: Int) {
  claim @are_start_of(old self)
  claim @span.period.end == max(@span.period.start, min(old @span.period.end, second))

  if second >= @span.period.end { return }
  @span.period.end = max(@span.period.start, second)
  kept = @list.partition_point(stage => stage.period.start < second)
  @list.truncate(kept)
  if kept > 0 { @list[kept - 1].period.end = second }
}

pub spec fn Stages.are_start_of(self, whole: Stages) -> Bool {
  @span.verdict == whole.span.verdict
    and @span.period.start == whole.span.period.start
    and @list.size <= whole.list.size
    and every i, stage in @list {
      stage.explanation == whole.list[i].explanation
        and stage.period.start == whole.list[i].period.start
        and stage.period.end <= whole.list[i].period.end
    }
}

// The stages from before the earliest new check are still true.
pub proof fn stages_stay_true(
  stages: Stages,
  whole: Stages,
  described: Service,
  before: Histories,
  after: Histories,
  changed_since: Int?,
) {
  spec period = stages.span.period

  require stages.are_start_of(whole), whole.are_true_of(described, before)
  require agree_before(before, after, changed_since)
  require if changed_since is some(second) { period.end <= max(period.start, second) }

  claim stages.are_true_of(described, after)

  prove every second in period.start..period.end {
    states_at(described, before, second) == states_at(described, after, second)
  } by {
    same_checks_same_states(described, before, after, changed_since, second)
  }
}

// With the claims on `Service.change` and `Service.retire`, this says that adding either never
// alters how an earlier second is counted or explained.
pub proof fn the_past_is_kept(before: Service, after: Service, histories: Histories, second: Int) {
  spec verdict = verdict_at(before, histories, second)

  require after.is_same_at(before, second)

  claim verdict_at(after, histories, second) == verdict
  claim is_waived_at(after, histories, second) == is_waived_at(before, histories, second)
  claim explanation_of(after.setups.in_force(second), states_at(after, histories, second), verdict)
    == explanation_of(before.setups.in_force(second), states_at(before, histories, second), verdict)

  prove states_at(after, histories, second) == states_at(before, histories, second)
}

// Whether they go from `start` to `end`, with no gap and no overlap.
spec fn run_from(stages: [Stage], start: Int, end: Int) -> Bool {
  if stages.size == 0 { return start == end }
  stages[0].period.start == start
    and stages[stages.size - 1].period.end == end
    and (every stage in stages { start <= stage.period.start < stage.period.end <= end })
    and every i in 1..stages.size { stages[i - 1].period.end == stages[i].period.start }
}

spec fn Stage.is_true_of(self, described: Service, histories: Histories, verdict: Verdict) -> Bool {
  every second in @period.start..@period.end {
    @explanation == explanation_of(
      described.setups.in_force(second),
      states_at(described, histories, second),
      verdict,
    )
  }
}

fn explanation_of(setup: Setup, states: [PartState], verdict: Verdict) -> Text {
  match finding_of(setup, states, verdict) {
    :unchecked(names, is_waived) => {
      text = "No usable check: {names.join(", ")}"
      if is_waived { "{text}\nIn maintenance, so not held against the promise" } else { text }
    }
    :failed(enough, excused) => {
      text = "Enough to cause it: {formula(enough, setup.parts)}"
      if excused.is_empty() { text } else { "{text}\nDown for maintenance: {excused.join(", ")}" }
    }
  }
}

fn finding_of(setup: Setup, states: [PartState], verdict: Verdict) -> Finding {
  claim (result is :unchecked(_, _)) == (verdict == :unknown)

  // Unknown time names each part that had no usable check, and no other, and says if it's waived.
  claim if result is :unchecked(names, is_waived) {
    are_names_of(names, setup.parts, states.map(state => state.health == :unknown))
      and is_waived == is_all_up_outside_maintenance(states)
  }

  // An outage gives its proved cause, and excuses just the parts that were down in maintenance.
  claim if result is :failed(enough, excused) {
    cause.explain(setup.need, states, verdict) == enough
      and are_names_of(
        excused,
        setup.parts,
        states.map(state => state.health == :down and state.is_in_maintenance),
      )
  }

  if verdict is :unknown {
    names = names_where(setup, states, part => part.health is :unknown)
    return :unchecked(names, service.is_waived(verdict, states))
  }

  :failed(
    cause.explain(setup.need, states, verdict) else panic("every outage has a cause"),
    names_where(setup, states, part => part.health is :down and part.is_in_maintenance),
  )
}

spec fn are_names_of(names: [Text], parts: [Text], is_wanted: [Bool]) -> Bool {
  every name: Text {
    names.has(name) == any i, part in parts { part == name and is_wanted.get(i) == true }
  }
}

fn names_where(setup: Setup, states: [PartState], is_wanted: fn(PartState) -> Bool) -> List<Text> {
  var names = List<Text>()
  for index, part in setup.parts {
    if is_wanted(states[index]) { names.push(part) }
  }

  names
}
