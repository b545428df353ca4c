// Every service's account for the month on show, kept in step with the checks and the clock.
import time { YearMonth }
import ./account { Account, day_seconds }
import ./checks { CheckLog }
import ./service { Period, Service }

pub type Board {
  services: List<Service>,
  pub readonly log: CheckLog,
  pub readonly now: Moment,
  pub readonly month: YearMonth,
  pub readonly accounts: List<Account> = [],
}

pub fn Board.new(take services: List<Service>, now: Moment) -> Board {
  log = CheckLog.new(services)
  var board = Board { services, log, now, month: month_of(now) }
  board.open_month(month_of(now))
  board
}

// The figures don't show these bytes until the next `update`.
pub fn Board.feed(edit self, bytes: [u8]) { @log.feed(bytes) }

pub fn Board.forget_checks(edit self) {
  @log = CheckLog.new(@services)
  @open_month(@month)
}

// A board that's showing the present month moves on to the next by itself.
pub fn Board.update(edit self, now: Moment) {
  month = if @is_present_month() { month_of(now) } else { min(@month, month_of(now)) }
  @now = now
  if month == @month { @update_accounts() } else { @open_month(month) }
}

pub fn Board.is_present_month(self) -> Bool { @month == month_of(@now) }

// Stops at the present month.
pub fn Board.turn_month(edit self, months: Int) {
  if @month.plus_months(months) is some(month) and month <= month_of(@now) { @open_month(month) }
}

fn Board.open_month(edit self, month: YearMonth) {
  period = Period {
    start: month.first_day().start_of_day().seconds(),
    end: month.last_day().start_of_day().seconds() + day_seconds,
  }

  @month = month
  @accounts = @services.map(described => Account.new(described, period))
  @update_accounts()
}

fn Board.update_accounts(edit self) {
  changed_since = @log.settle()
  for edit each_account in @accounts {
    each_account.update(@log.histories, changed_since, @now.seconds())
  }
}

fn month_of(moment: Moment) -> YearMonth { time.date(moment).year_month() }
