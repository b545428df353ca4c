// The checks of one part, and what they say about each second. Times are seconds since 1970.
import ./need { Health }

// An unreadable result says that the part was checked, but not what was found.
pub type Outcome = passed | failed | unreadable

pub data Check { at: Int, outcome: Outcome }

// The times of the checks with each outcome.
pub type History { passes: List<Int> = [], failures: List<Int> = [], unreadable: List<Int> = [] }
  claim @passes.is_sorted() and @failures.is_sorted() and @unreadable.is_sorted()

// A part's health from some second on, and the first second at which it may be different.
pub data Reading { health: Health, until: Int }

pub fn History.new() -> History { History {} }

pub spec fn History.has(self, at: Int, outcome: Outcome) -> Bool {
  match outcome {
    :passed => @passes.has(at)
    :failed => @failures.has(at)
    :unreadable => @unreadable.has(at)
  }
}

// A check is believed for `trust` seconds, or until one says otherwise or can't be read. So two
// that disagree in the same second cancel out.
spec fn vouches(times: [Int], against: [Int], unreadable: [Int], trust: Int, second: Int) -> Bool {
  any at in times {
    at <= second < at + trust
      and (every other in against { not (at <= other <= second) })
      and every other in unreadable { not (at <= other <= second) }
  }
}

pub spec fn History.health_at(self, trust: Int, second: Int) -> Health {
  if vouches(@passes, @failures, @unreadable, trust, second) { return :up }
  if vouches(@failures, @passes, @unreadable, trust, second) { :down } else { :unknown }
}

// The checks may be in any order. It's quickest to add many at once.
pub fn History.add(edit self, checks: [Check]) {
  // No check is lost, and none is made up.
  claim every at: Int, outcome: Outcome {
    @has(at, outcome) == ((old self).has(at, outcome) or checks.has(Check { at, outcome }))
  }

  merge(edit @passes, times_of(checks, :passed))
  merge(edit @failures, times_of(checks, :failed))
  merge(edit @unreadable, times_of(checks, :unreadable))
}

fn times_of(checks: [Check], outcome: Outcome) -> List<Int> {
  claim every at: Int { result.has(at) == checks.has(Check { at, outcome }) }

  checks.filter(check => check.outcome == outcome).map(check => check.at)
}

// Sorts only the end that the new times reach into, which is usually nothing but themselves.
fn merge(edit times: List<Int>, added: [Int]) {
  proved require times.is_sorted()
  claim times.is_sorted()
  claim every at: Int { times.has(at) == ((old times).has(at) or added.has(at)) }

  earliest = added.min() else return
  var tail = times.split_off(count_through(times, earliest))
  tail.extend(added)
  tail.sort()
  times.append(tail)
}

// The time of the earliest check, whether it passed or failed. An unreadable one doesn't count.
pub fn History.first(self) -> Int? {
  claim if result is some(first) { @has(first, :passed) or @has(first, :failed) }
  claim every at: Int {
    if @has(at, :passed) or @has(at, :failed) { result is some(first) and first <= at }
  }

  passed = @passes.first() else return @failures.first()
  min(passed, @failures.first() else passed)
}

// Looks no further ahead than `end`.
pub fn History.reading(self, trust: Int, start: Int, end: Int) -> Reading {
  require start < end
  claim start < result.until <= end
  claim every second in start..result.until { @health_at(trust, second) == result.health }

  up_until = vouched_until(@passes, @failures, @unreadable, trust, start, end)
  if up_until > start { return Reading { health: :up, until: up_until } }

  down_until = vouched_until(@failures, @passes, @unreadable, trust, start, end)
  if down_until > start { return Reading { health: :down, until: down_until } }

  until = min(next_after(@passes, start, end), next_after(@failures, start, end))
  Reading { health: :unknown, until }
}

// Follows `times` from `start` for as long as each check is renewed in time. Returns `start` if
// they don't vouch for that second.
fn vouched_until(
  times: [Int],
  against: [Int],
  unreadable: [Int],
  trust: Int,
  start: Int,
  end: Int,
) -> Int {
  proved require times.is_sorted(), against.is_sorted(), unreadable.is_sorted(), start < end
  claim start <= result <= end
  claim (result > start) == vouches(times, against, unreadable, trust, start)
  claim every second in start..result { vouches(times, against, unreadable, trust, second) }

  var next = count_through(times, start)
  first = times[..next].last() else return start
  if first + trust <= start { return start }
  if has_any(against, first, start) or has_any(unreadable, first, start) { return start }

  limit = min(next_after(against, start, end), next_after(unreadable, start, end))
  var expiry = first + trust
  while expiry < limit and next < times.size and times[next] <= expiry {
    expiry = times[next] + trust
    next += 1
  }

  min(expiry, limit)
}

fn has_any(times: [Int], first: Int, last: Int) -> Bool {
  proved require times.is_sorted()
  claim result == any at in times { first <= at <= last }

  times[..count_through(times, last)].last() is some(latest) and latest >= first
}

// Returns the first of `times` that's after `start`, or `end` if that's sooner.
fn next_after(times: [Int], start: Int, end: Int) -> Int {
  proved require times.is_sorted(), start < end
  claim start < result <= end
  claim every at in times { at <= start or result <= at }

  min(times.get(count_through(times, start)) else end, end)
}

fn count_through(times: [Int], second: Int) -> Size {
  proved require times.is_sorted()
  claim result <= times.size and every i in 0..times.size { (i < result) == (times[i] <= second) }

  times.partition_point(at => at <= second)
}

// A check says nothing about the time before it. With the claim on `add`, this also means that the
// order and the batching of checks don't matter.
pub proof fn same_checks_same_health(a: History, b: History, trust: Int, second: Int) {
  require every at: Int, outcome: Outcome {
    if at <= second { a.has(at, outcome) == b.has(at, outcome) }
  }

  claim a.health_at(trust, second) == b.health_at(trust, second)
}

// Once an unreadable result's time has come, it takes a later check to call the part up or down.
pub proof fn unreadable_hides_nothing(known: History, trust: Int, unread_at: Int, second: Int) {
  require known.has(unread_at, :unreadable), unread_at <= second
  claim if known.health_at(trust, second) == :up {
    any at: Int { unread_at < at <= second and known.has(at, :passed) }
  }

  claim if known.health_at(trust, second) == :down {
    any at: Int { unread_at < at <= second and known.has(at, :failed) }
  }
}
