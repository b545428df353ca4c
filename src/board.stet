// An account for each service of the month on show, kept in step with the checks and the clock.
import time { YearMonth }
import ./account { Account, day_seconds }
import ./checks { CheckLog }
import ./histories { Histories, first_check, has_check, is_checked_at }
import ./history { Outcome }
import ./news { agree_before }
import ./period { Period }
import ./postmortem { Postmortem }
import ./service { Service }
import ./timeline { Span }

// How far back the checks go, compared with the time in service of the month on show.
pub type Coverage = no_checks | begins_late(first: Int) | whole_month

pub type Board {
  pub readonly services: List<Service>,
  pub readonly log: CheckLog,
  pub readonly now: Moment,
  pub readonly month: YearMonth,
  pub readonly accounts: List<Account>,
  examined: Postmortem? = none,  // the last that was asked for, which is kept for the next frame
}
  // Each service that's in service during the month has its account, and no figure in it is ever
  // stale.
  claim are_true_of(@accounts, @services, period_of(@month), @log.histories, @now.seconds())
  claim if @examined is some(kept) { kept.is_true_of(@log.histories) }
  claim every method except [set_services, start_over] { @services == old @services }

  // No check that has been read is lost.
  claim every method except [start_over] {
    every name: Text, at: Int, outcome: Outcome {
      if (old @log).has(name, at, outcome) { @log.has(name, at, outcome) }
    }
  }

spec fn are_true_of(
  accounts: [Account],
  services: [Service],
  month: Period,
  histories: Histories,
  now: Int,
) -> Bool {
  listed = services.filter(described => described.serves_in(month))
  accounts.size == listed.size and every i, shown in accounts {
    shown.service == listed[i] and shown.month == month and shown.is_true_of(histories, now)
  }
}

pub fn Board.new(take services: List<Service>, now: Moment) -> Board {
  claim result.services == old services and result.now == now

  log = CheckLog.new(services)
  accounts = open_accounts(services, month_of(now), log.histories, now)
  Board { services, log, now, month: month_of(now), accounts }
}

// The figures don't show these bytes until the next `update`.
pub fn Board.feed(edit self, bytes: [u8]) { @log.feed(bytes) }

// Forgets every check, so that the file can be read again for these services.
pub fn Board.start_over(edit self, take services: List<Service>) {
  claim identical(@services, old services) and @month == old @month
  claim every name: Text, at: Int, outcome: Outcome { not @log.has(name, at, outcome) }

  @services = services
  @log = CheckLog.new(@services)
  @examined = none
  @accounts = open_accounts(@services, @month, @log.histories, @now)
}

// The checks stay as they were read, so they lack any that were skipped for the old services.
pub fn Board.set_services(edit self, take services: List<Service>) {
  claim identical(@services, old services) and @month == old @month

  @services = services
  @examined = none
  @accounts = open_accounts(@services, @month, @log.histories, @now)
}

// A board that's showing the present month moves on to the next by itself.
pub fn Board.update(edit self, now: Moment) {
  // The figures are then those of this time, and of just the checks that have been read.
  claim @now == now
  claim every name: Text, at: Int, outcome: Outcome {
    has_check(@log.histories, name, at, outcome) == (old @log).has(name, at, outcome)
  }

  month = if @is_present_month() { month_of(now) } else { min(@month, month_of(now)) }
  if month != @month { return @open_month(month, now) }

  @now = now
  news = @log.settle()
  if edit @examined is some(kept) { kept.forget_touched(news) }

  for edit each_account in @accounts { each_account.update(@log.histories, news, now.seconds()) }
}

// Lends `look` the postmortem of a span in this account's timeline, other than one that's up, and
// the checks that it's true of. The postmortem is too large to copy for each frame.
pub fn Board.examine<R: Owned>(
  edit self,
  index: Size,
  span: Span,
  look: fn(Postmortem, Histories) -> R,
) -> R {
  require span.period.start < span.period.end
  claim @examined is some(made)
    and made.criteria == @accounts[index].service.criteria
    and made.stages.span == span
    and every part in made.parts {
      part.timeline.start == span.period.start and part.timeline.end == span.period.end
    }

  shown = @accounts[index]
  var kept = match @examined.take() {
    some(last) if last.is_about(shown.service.criteria, span) => last
    else => Postmortem.new(shown.service.criteria, shown.month, span.period.start, span.verdict)
  }

  kept.cover(@log.histories, span.period.end)
  answer = look(kept, @log.histories)
  @examined = kept
  answer
}

pub fn Board.coverage(self) -> Coverage {
  claim (result == :no_checks) == not any at: Int { is_checked_at(@log.histories, at) }

  // They're late if some service has been in service for more than the trust period by then.
  claim (result == :whole_month) == any at: Int {
    is_checked_at(@log.histories, at)
      and every shown in @accounts { at <= shown.term.start + shown.service.criteria.trust }
  }

  claim if result is :begins_late(first) {
    is_checked_at(@log.histories, first) and every at: Int {
      if is_checked_at(@log.histories, at) { first <= at }
    }
  }

  first = first_check(@log.histories) else return :no_checks
  is_late = @accounts.any(shown => first > shown.term.start + shown.service.criteria.trust)
  if is_late { :begins_late(first) } else { :whole_month }
}

pub fn Board.is_present_month(self) -> Bool { @month == month_of(@now) }

// Stops at the present month.
pub fn Board.turn_month(edit self, months: Int) {
  if @month.plus_months(months) is some(month) and month <= month_of(@now) {
    @open_month(month, @now)
  }
}

fn Board.open_month(edit self, month: YearMonth, now: Moment) {
  claim @now == now and @month == month
  claim every name: Text, at: Int, outcome: Outcome {
    has_check(@log.histories, name, at, outcome) == (old @log).has(name, at, outcome)
  }

  _ = @log.settle()
  @examined = none
  (@month, @now) = (month, now)
  @accounts = open_accounts(@services, month, @log.histories, now)
}

fn open_accounts(
  services: [Service],
  month: YearMonth,
  histories: Histories,
  now: Moment,
) -> List<Account> {
  claim are_true_of(result, services, period_of(month), histories, now.seconds())

  services.filter(described => described.serves_in(period_of(month))).map(described => {
    var opened = Account.new(described, period_of(month))
    prove opened.timeline.is_true_of(opened.service.criteria, histories)
      and agree_before(histories, histories, Map())
    opened.update(histories, Map(), now.seconds())
    opened
  })
}

fn period_of(month: YearMonth) -> Period {
  Period {
    start: month.first_day().start_of_day().seconds(),
    end: month.last_day().start_of_day().seconds() + day_seconds,
  }
}

fn month_of(moment: Moment) -> YearMonth { time.date(moment).year_month() }
