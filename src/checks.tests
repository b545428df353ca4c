import ./history { Reading }
import ./plan

const two_checks =
  "\u{feff}1970-01-01T00:00:20.9Z db down # timed out\r\n\n1970-01-01T01:00:10+01:00\tdb  up\n"

fn empty_log() -> CheckLog { CheckLog.new(plan.parse("service s promises 99% needs db")) }

test "checks are read wherever the bytes are cut" {
  cut = each(0..=two_checks.size)
  var log = empty_log()
  log.feed(two_checks.bytes[..cut])
  log.feed(two_checks.bytes[cut..])
  expect log.settle() == 10
  expect log.check_count == 2 and log.skipped_count == 0
  expect log.histories["db"].reading(60, 10, 999) == Reading { health: :up, until: 20 }
  expect log.histories["db"].reading(60, 20, 999) == Reading { health: :down, until: 80 }
  expect log.settle() is none
}

test "a line waits for its newline" {
  var log = empty_log()
  log.feed("1970-01-01T00:00:20Z db up")
  expect log.settle() is none and log.has_unfinished_line()
  log.feed("\n")
  expect log.settle() == 20 and not log.has_unfinished_line()
}

test "a line that can't be used is reported, and the rest are still read" {
  (line, problem) = each(
    ("1970-01-01T00:00:20Z db", Problem.wrong_shape),
    ("1970-01-01T00:00:20 db up", Problem.bad_time),
    ("1970-01-01T00:00:20Z db fine", Problem.bad_result),
    ("1970-01-01T00:00:20Z bd up", Problem.unknown_part),
    ("1970-01-01T00:00:20Z DB up", Problem.unknown_part),
  )
  var log = empty_log()
  log.feed("{two_checks}{line}\n{two_checks}")
  expect log.check_count == 4 and log.skipped_count == 1
  expect log.last_skipped == Skipped { line: 4, problem }
}

test "no bytes stop the lines after them from being read" (noise: List<u8>) {
  var log = empty_log()
  log.feed(noise)
  log.feed("\n{two_checks}")
  expect log.check_count >= 2
}
