import ./history { Reading }
import ./plan

const two_checks =
  "\u{feff}1970-01-01T00:00:20.9Z db down # timed out\r\n\n1970-01-01T01:00:10+01:00\tdb  up\n"

fn empty_log() -> CheckLog { CheckLog.new(plan.parse("service s promises 99% needs db")) }

test "checks are read wherever the bytes are cut" {
  cut = each(0..=two_checks.size)
  var log = empty_log()
  log.feed(two_checks.bytes[..cut])
  log.feed(two_checks.bytes[cut..])
  expect log.settle() == Map.of_pairs([("db", 10)])
  expect log.check_count == 2 and log.unreadable_lines is none and log.unneeded_lines is none
  expect log.histories["db"].reading(60, 10, 999) == Reading { health: :up, until: 20 }
  expect log.histories["db"].reading(60, 20, 999) == Reading { health: :down, until: 80 }
  expect log.settle().is_empty()
}

test "a line waits for its newline" {
  var log = empty_log()
  log.feed("1970-01-01T00:00:20Z db up")
  expect log.settle().is_empty() and log.has_unfinished_line()
  log.feed("\n")
  expect log.settle() == Map.of_pairs([("db", 20)]) and not log.has_unfinished_line()
}

test "a line that can't be used is reported, and the rest are still read" {
  (line, problem) = each(
    ("1970-01-01T00:00:20Z db", Problem.wrong_shape),
    ("1970-01-01T00:00:20 db up", Problem.bad_time),
    ("1970-01-01T00:00:20Z db fine", Problem.bad_result),
    ("1970-01-01T00:00:20Z bd up", Problem.unneeded_part),
    ("1970-01-01T00:00:20Z DB up", Problem.unneeded_part),
  )
  var log = empty_log()
  log.feed("{two_checks}{line}\n{two_checks}")
  expect log.check_count == 4
  (reported, other) = if problem is :unneeded_part {
    (log.unneeded_lines, log.unreadable_lines)
  } else {
    (log.unreadable_lines, log.unneeded_lines)
  }

  expect reported == Skipped { count: 1, line: 4, problem } and other is none
}

test "no bytes stop the lines after them from being read" (noise: List<u8>) {
  var log = empty_log()
  log.feed(noise)
  log.feed("\n{two_checks}")
  expect log.check_count >= 2
}

// Has good checks at 10 and 20, and then a line for 15 whose result begins with a question mark.
fn history_with_result(rest: [u8]) -> History {
  var log = empty_log()
  log.feed(concat(["{two_checks}1970-01-01T00:00:15Z db ?", rest, "\n"]))
  _ = log.settle()
  log.histories["db"]
}

test "whatever an unreadable result says, the check before it isn't believed" (rest: List<u8>) {
  expect history_with_result(rest).reading(60, 15, 999).health == :unknown

  // After a newline come other lines, which have their own say in the other seconds.
  known = history_with_result(rest.cut('\n').0)
  expect known.reading(60, 10, 999) == Reading { health: :up, until: 15 }
  expect known.reading(60, 15, 999) == Reading { health: :unknown, until: 20 }
}

test "an unreadable result cancels a good check in its own second" {
  known = history_with_result("\n1970-01-01T01:00:10+0100\tdb")
  expect known.reading(60, 10, 999) == Reading { health: :unknown, until: 20 }
}
