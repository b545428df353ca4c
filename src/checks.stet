// Turns the bytes of the checks file into each part's history. A line is a time, a part, and up or
// down, as in "2027-01-06T05:00:00Z db up".
import time
import ./histories { Histories, has_check }
import ./history { Check, History, Outcome }
import ./news { News, agree_before }
import ./service { Service }

pub table Problem | message: Str {
  wrong_shape     | "expected a time, a part, and up or down"
  bad_time        | "expected a time such as 2027-01-06T05:00:00Z"
  bad_result      | "expected up or down"
  unneeded_part   | "no service needs that part"
}

// How many lines of one kind were skipped, and the number and problem of the last.
pub data Skipped { count: Size, line: Int, problem: Problem }

// What a line says, before it's known whether any service needs its part.
type Line =
  | blank
  | check(part: [u8], Check)
  | unreadable_result(part: [u8], at: Int, Problem)  // only its time and its part can be read
  | garbled(Problem)                                 // not even those can

pub type CheckLog {
  pub readonly histories: Histories = Map(),
  pub readonly check_count: Size = 0,  // without the unreadable ones
  pub readonly unreadable_lines: Skipped? = none,
  pub readonly unneeded_lines: Skipped? = none,  // good checks of parts that no service needs
  line_count: Size = 0,
  unfinished_line: List<u8> = [],

  // Has an entry for each part that a service ever needs, with the checks that aren't in its
  // history yet.
  pending: Map<Text, List<Check>>,
}

pub fn CheckLog.new(services: [Service]) -> CheckLog {
  parts = services.flat_map(described => described.criteria.setups.all_parts().keys())
  CheckLog { pending: Map.of(parts, part => (part, List<Check>())) }
}

// Whether this check has been read, though it may not be in its part's history yet.
pub spec fn CheckLog.has(self, name: Text, at: Int, outcome: Outcome) -> Bool {
  has_check(@histories, name, at, outcome)
    or (@pending.get(name) is some(waiting) and waiting.has(Check { at, outcome }))
}

// Takes the file's next bytes. A line counts only once its newline has arrived.
pub fn CheckLog.feed(edit self, bytes: [u8]) {
  claim identical(@histories, old @histories)

  // No check that has been read is lost, whatever comes after it.
  claim every name: Text, at: Int, outcome: Outcome {
    if (old self).has(name, at, outcome) { @has(name, at, outcome) }
  }

  (whole_lines, some(rest)) = bytes.cut_last('\n') else return @unfinished_line.extend(bytes)
  var text = replace(edit @unfinished_line, copy rest)
  text.extend(whole_lines)
  for line in text.split('\n') {
    @line_count += 1
    @add_line(parse_line(line))
  }
}

pub fn CheckLog.has_unfinished_line(self) -> Bool { not @unfinished_line.trim().is_empty() }

// Moves all that's been fed into the histories, and returns the time of each part's earliest.
// Doing that in one go means that a file in any order is sorted just once.
pub fn CheckLog.settle(edit self) -> News {
  // The histories then have each check that was read, and no other.
  claim every name: Text, at: Int, outcome: Outcome {
    has_check(@histories, name, at, outcome) == (old self).has(name, at, outcome)
      and @has(name, at, outcome) == (old self).has(name, at, outcome)
  }

  // No part's history has changed before the time that's returned for it.
  claim agree_before(old @histories, @histories, result)

  var news: News = Map()
  names = @pending.keys()
  for done, name in names {
    invariant every other: Text, at: Int, outcome: Outcome {
      @has(other, at, outcome) == (old self).has(other, at, outcome)
    }

    invariant every other: Text { @pending.has(other) == (old @pending).has(other) }
    invariant every i in 0..done { @pending[names[i]].is_empty() }
    invariant agree_before(old @histories, @histories, news)
    invariant every other: Text {
      if news.has(other) { @pending.has(other) and @pending[other].is_empty() }
    }

    added = replace(edit @pending[name], [])
    earliest = added.min_by(check => check.at) else continue
    news[name] = earliest.at
    @histories.get_or_insert(name, History.new()).add(added)
  }

  news
}

fn parse_line(line: [u8]) -> Line {
  (content, _) = (line.strip_prefix("\u{feff}") else line).cut('#')
  words = content.words().list()
  if words.is_empty() { return :blank }
  [stamp, part, ..] = words else return :garbled(:wrong_shape)
  moment =
    time.parse(stamp) else return :garbled(if words.size == 3 { :bad_time } else { :wrong_shape })
  at = moment.seconds()
  match words {
    [_, _, "up"] => :check(part, Check { at, outcome: :passed })
    [_, _, "down"] => :check(part, Check { at, outcome: :failed })
    [_, _, _] => :unreadable_result(part, at, :bad_result)
    else => :unreadable_result(part, at, :wrong_shape)
  }
}

// A check is stored, or else reported. An unreadable result is both, so that it ends the trust in
// the check before it. A garbled line is only reported.
fn CheckLog.add_line(edit self, line: Line) {
  match line {
    :blank => {}
    :check(part, check) => {
      is_stored = @store(part, check)
      if is_stored { @check_count += 1 } else { @report(:unneeded_part) }
    }
    :unreadable_result(part, at, problem) => {
      _ = @store(part, Check { at, outcome: :unreadable })
      @report(problem)
    }
    :garbled(problem) => @report(problem)
  }
}

// Returns false, and stores nothing, if no service ever needs the part.
fn CheckLog.store(edit self, part: [u8], check: Check) -> Bool {
  name = part.utf8() else return false
  edit waiting = @pending.get(name) else return false
  waiting.push(check)
  true
}

// Counts the latest line as skipped.
fn CheckLog.report(edit self, problem: Problem) {
  edit skipped = if problem is :unneeded_part { @unneeded_lines } else { @unreadable_lines }
  skipped = Skipped { count: (skipped?.count else 0) + 1, line: @line_count, problem }
}
