// One service's figures for one month.
import ./histories { Histories }
import ./need { is_possible }
import ./news { News, agree_before }
import ./period { Period }
import ./phases { states_at, states_in }
import ./service { Service }
import ./timeline {
  Timeline, count_seconds, count_waived, is_waived_at, only_one_is_true, same_checks_same_verdict,
  stays_true, totals_add_up, verdict_at,
}
import ./verdict { Verdict, judge, verdict_if_working, verdict_is_certain, waived_is_never_down }

pub const day_seconds = 86_400

// Seconds, by verdict.
pub data Totals { up: Size = 0, down: Size = 0, planned: Size = 0, unknown: Size = 0 }

pub fn Totals.seconds(self) -> Int { @up + @down + @planned + @unknown }

// A promise is in doubt if the unknown time could be hiding enough downtime to break it.
pub type Standing = kept | in_doubt | broken

pub type Account {
  pub readonly service: Service,
  pub readonly month: Period,
  pub readonly term: Period,  // the month's seconds in service, past and to come
  pub readonly timeline: Timeline,
  pub readonly totals: Totals = Totals {},
  pub readonly doubtful: Size = 0,  // how many of the unknown seconds aren't waived

  // At this second, whichever month this is. It's none if the service isn't in service.
  pub readonly current: Verdict? = none,
}
  claim @term == @service.term_in(@month)
  claim @timeline.start == @term.start and @timeline.end <= @term.end

// Every figure is what judging each second of the term so far, from these checks, would give.
pub spec fn Account.is_true_of(self, histories: Histories, now: Int) -> Bool {
  end = max(@term.start, min(now, @term.end))
  @timeline.end == end
    and @timeline.is_true_of(@service.criteria, histories)
    and @totals.up == count_seconds(@service.criteria, histories, :up, @term.start, end)
    and @totals.down == count_seconds(@service.criteria, histories, :down, @term.start, end)
    and @totals.planned == count_seconds(@service.criteria, histories, :planned, @term.start, end)
    and @totals.unknown == count_seconds(@service.criteria, histories, :unknown, @term.start, end)
    and @doubtful == @totals.unknown - count_waived(@service.criteria, histories, @term.start, end)
    and if @service.is_in_service(now) {
      @current == verdict_at(@service.criteria, histories, now)
    } else {
      @current is none
    }
}

pub fn Account.new(take described: Service, month: Period) -> Account {
  term = described.term_in(month)
  Account { service: described, month, term, timeline: Timeline.new(term.start) }
}

// `news` is of the checks that were added since the last update. The verdicts before the first that
// they could change are kept.
pub fn Account.update(edit self, histories: Histories, news: News, now: Int) {
  claim @service == old @service and @month == old @month
  claim every before: Histories {
    if (old @timeline).is_true_of(@service.criteria, before)
        and agree_before(before, histories, news) {
      @is_true_of(histories, now)
    }
  }

  @timeline.forget_touched(@service.criteria, news)
  @timeline.rewind(now)  // The clock may have been set back.
  @timeline.advance(@service.criteria, histories, min(now, @term.end))
  @totals = @totals_in(@term)
  @doubtful = @totals.unknown - @timeline.waived_seconds()
  @current = if @service.is_in_service(now) {
    judge(@service.criteria.setups.at(now).need, states_in(@service.criteria, histories, now))
  } else {
    none
  }
}

pub fn Account.totals_in(self, period: Period) -> Totals {
  Totals {
    up: @timeline.seconds(:up, period),
    down: @timeline.seconds(:down, period),
    planned: @timeline.seconds(:planned, period),
    unknown: @timeline.seconds(:unknown, period),
  }
}

// Whether the promised share of the term is left once this many seconds are lost.
pub spec fn Account.can_afford(self, lost: Int) -> Bool {
  length = @term.end - @term.start
  (length - lost) * 100_000_000 >= length * @service.promise.units
}

pub fn Account.allowance(self) -> Int {
  claim @can_afford(result) and not @can_afford(result + 1)

  service.allowance(@service.promise, @term.seconds())
}

// This is negative once the allowance is overspent.
pub fn Account.remaining(self) -> Int {
  // Only down time is charged, and the countdown is exact to the second.
  claim @can_afford(@totals.down + result) and not @can_afford(@totals.down + result + 1)

  @allowance() - @totals.down
}

pub fn Account.standing(self) -> Standing {
  claim (result == :broken) == not @can_afford(@totals.down)

  // A promise is called kept just when it would be even if all the doubtful time was down.
  claim (result == :kept) == @can_afford(@totals.down + @doubtful)

  if @remaining() < 0 { return :broken }
  if @doubtful > @remaining() { :in_doubt } else { :kept }
}

// The month's latest second in service so far, or its first if that's still to come.
pub fn Account.latest_second(self, now: Int) -> Int {
  claim every second in @month.start..@month.end {
    if @service.is_in_service(second) {
      @month.start <= result < @month.end
        and @service.is_in_service(result)
        and if second <= now { second <= result <= now } else { result <= second }
    }
  }

  max(@term.start, min(now, @term.end - 1))
}

pub fn Account.day_count(self) -> Size { @month.seconds() / day_seconds }

// The first day's index is 0.
pub fn Account.day(self, index: Size) -> Period {
  start = @month.start + index * day_seconds
  Period { start, end: start + day_seconds }
}

// The four totals add up to the month's seconds in service so far.
pub proof fn nothing_is_uncounted(shown: Account, histories: Histories, now: Int) {
  require shown.is_true_of(histories, now), shown.month.start <= now
  claim shown.totals.up + shown.totals.down + shown.totals.planned + shown.totals.unknown
    == range_list(shown.month.start, min(now, shown.month.end))
      .count(second => shown.service.is_in_service(second))

  // Those are just the seconds that its lists and strips are made from.
  claim every second: Int {
    (shown.timeline.start <= second < shown.timeline.end)
      == (shown.month.start <= second < min(now, shown.month.end)
        and shown.service.is_in_service(second))
  }

  // The totals add up to the length of the timeline, and that is the count of those seconds.
  totals_add_up(shown.service.criteria, histories, shown.term.start, shown.timeline.end)
  count_in_service(shown.service, shown.month, shown.term, min(now, shown.month.end))
}

proof fn count_in_service(described: Service, month: Period, term: Period, end: Int) {
  require term == described.term_in(month), end <= month.end
  decreases max(end - month.start, 0)
  claim range_list(month.start, end).count(second => described.is_in_service(second))
    == max(min(end, term.end) - term.start, 0)

  if month.start < end { count_in_service(described, month, term, end - 1) }
}

// How a second would have been counted with nothing unchecked. `reality` says which parts were
// working in each second of the term.
spec fn Account.real_verdict(
  self,
  histories: Histories,
  reality: [List<Bool>],
  second: Int,
) -> Verdict {
  working = reality.get(second - @term.start) else []
  verdict_if_working(
    @service.criteria.setups.in_force(second).need,
    states_at(@service.criteria, histories, second),
    working,
  )
}

spec fn Account.could_be(self, histories: Histories, reality: [List<Bool>]) -> Bool {
  every second in @term.start..@timeline.end {
    is_possible(
      reality.get(second - @term.start) else [],
      states_at(@service.criteria, histories, second).map(part => part.health),
    )
  }
}

// A promise that's called kept really was, whatever the unchecked parts were doing in each second.
pub proof fn kept_is_certain(
  shown: Account,
  histories: Histories,
  now: Int,
  reality: [List<Bool>],
) {
  require shown.is_true_of(histories, now), shown.could_be(histories, reality)

  // By the claim on `standing`, this condition is what "kept" means.
  claim if shown.can_afford(shown.totals.down + shown.doubtful) {
    shown.can_afford(
      range_list(shown.term.start, shown.timeline.end)
        .count(second => shown.real_verdict(histories, reality, second) == :down)
    )
  }

  only_doubt_hides_downtime(shown, histories, reality, shown.timeline.end)
}

proof fn only_doubt_hides_downtime(
  shown: Account,
  histories: Histories,
  reality: [List<Bool>],
  end: Int,
) {
  spec start = shown.term.start

  require shown.could_be(histories, reality), start <= end <= shown.timeline.end
  decreases end - start

  claim range_list(start, end)
      .count(second => shown.real_verdict(histories, reality, second) == :down)
    <= count_seconds(shown.service.criteria, histories, :down, start, end)
      + count_seconds(shown.service.criteria, histories, :unknown, start, end)
      - count_waived(shown.service.criteria, histories, start, end)

  if start < end {
    only_doubt_hides_downtime(shown, histories, reality, end - 1)
    parts = states_at(shown.service.criteria, histories, end - 1)
    working = reality.get(end - 1 - start) else []
    needed = shown.service.criteria.setups.in_force(end - 1).need
    verdict_is_certain(needed, parts, working)
    if is_waived_at(shown.service.criteria, histories, end - 1) {
      waived_is_never_down(needed, parts, working)
    }
  }
}

// The figures depend on which checks there are, and not on their order or on when they arrived.
pub proof fn same_checks_same_figures(
  a: Account,
  a_checks: Histories,
  b: Account,
  b_checks: Histories,
  now: Int,
) {
  require identical(a.service, b.service),
    a.month == b.month,
    agree_before(a_checks, b_checks, Map())
  require a.is_true_of(a_checks, now), b.is_true_of(b_checks, now)
  claim a.timeline.spans == b.timeline.spans and a.totals == b.totals and a.current == b.current
  claim a.doubtful == b.doubtful

  prove every second: Int {
    verdict_at(a.service.criteria, a_checks, second)
      == verdict_at(a.service.criteria, b_checks, second)
  }

  same_checks_same_verdict(a.service.criteria, a_checks, b_checks, Map(), now)

  // So both timelines are true of the same checks, and only one can be.
  stays_true(a.timeline, a.service.criteria, a_checks, b_checks, Map())
  only_one_is_true(a.timeline, b.timeline, a.service.criteria, b_checks)
}
