// One verdict for each second of a service's month so far.
import ./criteria { Criteria }
import ./histories { Histories }
import ./news { News, agree_before, first_touched, is_touched, same_checks_same_states }
import ./period { Period, run_from }
import ./phases { Walk, states_at }
import ./stretches { Stretches }
import ./verdict { Verdict, is_all_up_outside_maintenance, is_waived, judge, verdict_of }

pub data Span { period: Period, verdict: Verdict }

pub type Timeline {
  pub readonly start: Int,
  pub readonly end: Int,
  pub readonly spans: List<Span> = [],
  waived: Stretches = Stretches.new(),  // the unknown time that isn't held against the promise
}
  claim run_from(@spans.map(span => span.period), @start, @end)

  // One outage is one span, however many failures took turns to keep it going.
  claim every i in 1..@spans.size { @spans[i - 1].verdict != @spans[i].verdict }
  claim @waived.are_within(@start, @end)

pub spec fn verdict_at(criteria: Criteria, histories: Histories, second: Int) -> Verdict {
  opaque
  verdict_of(criteria.setups.in_force(second).need, states_at(criteria, histories, second))
}

pub spec fn is_waived_at(criteria: Criteria, histories: Histories, second: Int) -> Bool {
  opaque
  verdict_at(criteria, histories, second) == :unknown
    and is_all_up_outside_maintenance(states_at(criteria, histories, second))
}

pub spec fn Timeline.is_true_of(self, criteria: Criteria, histories: Histories) -> Bool {
  (every span in @spans { span.is_true_of(criteria, histories) }) and every second in @start..@end {
    @waived.has(second) == is_waived_at(criteria, histories, second)
  }
}

spec fn Span.is_true_of(self, criteria: Criteria, histories: Histories) -> Bool {
  every second in @period.start..@period.end { verdict_at(criteria, histories, second) == @verdict }
}

pub fn Timeline.new(start: Int) -> Timeline { Timeline { start, end: start } }

// Judges the seconds before `end` that haven't been judged yet.
pub fn Timeline.advance(edit self, criteria: Criteria, histories: Histories, end: Int) {
  claim @start == old @start and @end == max(old @end, end)
  claim if (old self).is_true_of(criteria, histories) { @is_true_of(criteria, histories) }

  if end <= @end { return }
  var walk = Walk.new(criteria, histories, Period { start: @end, end })
  while not walk.is_done() {
    phase = walk.next(criteria, histories)
    setup = criteria.setups.at(phase.period.start)
    span = Span { period: phase.period, verdict: judge(setup.need, phase.parts) }
    prove span.is_true_of(criteria, histories)
    @push(span)
    if is_waived(span.verdict, phase.parts) { @waived.push(span.period) }
  }
}

fn Timeline.push(edit self, span: Span) {
  proved require @end == span.period.start < span.period.end

  @end = span.period.end
  if @spans.last() is some(last) and last.verdict == span.verdict {
    @spans[@spans.size - 1].period.end = @end
  } else {
    @spans.push(span)
  }
}

// Forgets the verdicts from `second` on, so that they can be judged again.
pub fn Timeline.rewind(edit self, second: Int) {
  claim @start == old @start and @end == max(@start, min(old @end, second))
  claim @spans.size <= old @spans.size and every i, span in @spans {
    span.verdict == (old @spans)[i].verdict
      and span.period.start == (old @spans)[i].period.start
      and span.period.end <= (old @spans)[i].period.end
  }

  claim every criteria: Criteria, histories: Histories {
    if (old self).is_true_of(criteria, histories) { @is_true_of(criteria, histories) }
  }

  if second >= @end { return }
  @end = max(@start, second)
  @waived.rewind(second)
  kept = @spans.partition_point(span => span.period.start < second)
  @spans.truncate(kept)
  if kept > 0 { @spans[kept - 1].period.end = second }
}

// Forgets the verdicts from the first that these new checks could change.
pub fn Timeline.forget_touched(edit self, criteria: Criteria, news: News) {
  claim @start == old @start and @end <= old @end
  claim @end == old @end or is_touched(criteria, news, @end)
  claim every before: Histories, after: Histories {
    if (old self).is_true_of(criteria, before) and agree_before(before, after, news) {
      @is_true_of(criteria, after)
    }
  } by {
    stays_true(self, criteria, before, after, news)
  }

  @rewind(first_touched(criteria, news, Period { start: @start, end: @end }))
}

pub proof fn same_checks_same_verdict(
  criteria: Criteria,
  a: Histories,
  b: Histories,
  news: News,
  second: Int,
) {
  require agree_before(a, b, news), not is_touched(criteria, news, second)
  claim verdict_at(criteria, a, second) == verdict_at(criteria, b, second)

  same_checks_same_states(criteria, a, b, news, second)
}

// A part that isn't needed in a second can't make it down or unknown, or raise doubt over it.
pub proof fn only_needed_parts_matter(criteria: Criteria, a: Histories, b: Histories, second: Int) {
  require every part in criteria.setups.in_force(second).parts {
    identical(a.get(part), b.get(part))
  }

  claim verdict_at(criteria, a, second) == verdict_at(criteria, b, second)
  claim is_waived_at(criteria, a, second) == is_waived_at(criteria, b, second)
}

// The verdicts that no new check touches are still true.
pub proof fn stays_true(
  line: Timeline,
  criteria: Criteria,
  before: Histories,
  after: Histories,
  news: News,
) {
  require line.is_true_of(criteria, before), agree_before(before, after, news)
  require every second in line.start..line.end { not is_touched(criteria, news, second) }
  claim line.is_true_of(criteria, after)

  prove every second in line.start..line.end {
    verdict_at(criteria, before, second) == verdict_at(criteria, after, second)
  } by {
    same_checks_same_verdict(criteria, before, after, news, second)
  }
}

// The checks leave no choice about where an outage begins or ends.
pub proof fn only_one_is_true(a: Timeline, b: Timeline, criteria: Criteria, histories: Histories) {
  require a.start == b.start, a.end == b.end
  require a.is_true_of(criteria, histories), b.is_true_of(criteria, histories)
  claim a.spans == b.spans

  first_spans_match(a, b, criteria, histories, min(a.spans.size, b.spans.size))
}

proof fn first_spans_match(
  a: Timeline,
  b: Timeline,
  criteria: Criteria,
  histories: Histories,
  count: Int,
) {
  require a.start == b.start, a.end == b.end, 0 <= count <= min(a.spans.size, b.spans.size)
  require a.is_true_of(criteria, histories), b.is_true_of(criteria, histories)
  claim every i in 0..count { a.spans[i] == b.spans[i] }

  if count > 0 {
    i = count - 1
    first_spans_match(a, b, criteria, histories, i)

    // The next two begin at the same second, so they have the same verdict.
    prove a.spans[i].period.start == b.spans[i].period.start
    prove verdict_at(criteria, histories, a.spans[i].period.start) == a.spans[i].verdict

    // If one ended sooner, the second after it would have two verdicts.
    prove every line in [a, b] {
      if count < line.spans.size {
        verdict_at(criteria, histories, line.spans[count].period.start) != line.spans[i].verdict
      }
    }
  }
}

// How many seconds of `period` have this verdict.
pub fn Timeline.seconds(self, verdict: Verdict, period: Period) -> Int {
  // Adding up spans gives the same as looking at each second once.
  claim every criteria: Criteria, histories: Histories {
    if @is_true_of(criteria, histories) {
      result == count_seconds(
        criteria,
        histories,
        verdict,
        max(period.start, @start),
        min(period.end, @end),
      )
    }
  }

  start = max(period.start, @start)
  end = min(period.end, @end)
  if start >= end { return 0 }
  var total = 0, at = start, index = @spans.partition_point(span => span.period.end <= start)
  while at < end {
    invariant if at < end {
      index < @spans.size and @spans[index].period.start <= at < @spans[index].period.end
    }

    // The total so far has counted each second before `at` once.
    invariant every criteria: Criteria, histories: Histories {
      if @is_true_of(criteria, histories) {
        total == count_seconds(criteria, histories, verdict, start, at)
      }
    }

    span = @spans[index]
    until = min(span.period.end, end)
    prove every criteria: Criteria, histories: Histories {
      if @is_true_of(criteria, histories) {
        count_seconds(criteria, histories, verdict, start, until)
          == count_seconds(criteria, histories, verdict, start, at)
            + if span.verdict == verdict { until - at } else { 0 }
      }
    } by {
      count_grows(criteria, histories, verdict, start, Span {
        ..span,
        period: Period { start: at, end: until },
      })
    }

    if span.verdict == verdict { total += until - at }
    at = until
    index += 1
  }

  total
}

pub fn Timeline.waived_seconds(self) -> Int {
  claim every criteria: Criteria, histories: Histories {
    if @is_true_of(criteria, histories) {
      result == count_waived(criteria, histories, @start, @end)
    }
  }

  @waived.seconds()
}

// Whether any second of `period` has this verdict.
pub fn Timeline.has(self, verdict: Verdict, period: Period) -> Bool {
  claim every criteria: Criteria, histories: Histories {
    if @is_true_of(criteria, histories) {
      result == any second in max(period.start, @start)..min(period.end, @end) {
        verdict_at(criteria, histories, second) == verdict
      }
    }
  }

  spec start = max(period.start, @start)
  spec end = min(period.end, @end)
  prove every criteria: Criteria, histories: Histories {
    (count_seconds(criteria, histories, verdict, start, end) > 0)
      == any second in start..end { verdict_at(criteria, histories, second) == verdict }
  } by {
    count_finds_any(criteria, histories, verdict, start, end)
  }

  @seconds(verdict, period) > 0
}

pub spec fn count_seconds(
  criteria: Criteria,
  histories: Histories,
  verdict: Verdict,
  start: Int,
  end: Int,
) -> Int {
  range_list(start, end).count(second => verdict_at(criteria, histories, second) == verdict)
}

pub spec fn count_waived(criteria: Criteria, histories: Histories, start: Int, end: Int) -> Int {
  range_list(start, end).count(second => is_waived_at(criteria, histories, second))
}

proof fn count_finds_any(
  criteria: Criteria,
  histories: Histories,
  verdict: Verdict,
  start: Int,
  end: Int,
) {
  decreases max(end - start, 0)
  claim (count_seconds(criteria, histories, verdict, start, end) > 0)
    == any second in start..end { verdict_at(criteria, histories, second) == verdict }

  if start < end {
    count_finds_any(criteria, histories, verdict, start, end - 1)
  }
}

proof fn count_grows(
  criteria: Criteria,
  histories: Histories,
  verdict: Verdict,
  start: Int,
  span: Span,
) {
  require start <= span.period.start <= span.period.end, span.is_true_of(criteria, histories)
  claim count_seconds(criteria, histories, verdict, start, span.period.end)
    == count_seconds(criteria, histories, verdict, start, span.period.start)
      + if span.verdict == verdict { span.period.end - span.period.start } else { 0 }
}

// No second is counted twice, and none is left out.
pub proof fn totals_add_up(criteria: Criteria, histories: Histories, start: Int, end: Int) {
  require start <= end
  claim count_seconds(criteria, histories, :up, start, end)
      + count_seconds(criteria, histories, :down, start, end)
      + count_seconds(criteria, histories, :planned, start, end)
      + count_seconds(criteria, histories, :unknown, start, end)
    == end - start
}
