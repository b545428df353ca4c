import random
import ./model
import ./plan
import ./screen { Screen, left, right }

test "the arrows turn the month" {
  var shown = Screen.new()
  expect shown.after(left).contains("December 2026")
  expect shown.after(right + right).contains("January 2027")
}

test "skipped lines are reported" {
  var shown = Screen.new()
  expect not shown.text().contains("skipped")
  shown.add_check("2027-01-03T12:00:00Z db broken")
  expect shown.text().contains("1 line skipped. Line 12: expected up or down")
}

// What the foot should say of these lines, each of which is given by its number and its problem.
fn row_for(lines: [(Int, Text)]) -> List<Text> {
  (number, problem) = lines.last() else return []
  ["{lines.size.with_noun("line", "lines")} skipped. Line {number}: {problem}"]
}

test "the foot accounts for each line once, whatever kinds of line the file mixes" (seed: Int) {
  var rng = random.new(seed)
  var shown = Screen.describing("service s promises 99% needs a and b")
  var unreadable = List<(Int, Text)>(), unneeded = List<(Int, Text)>(), good = 0
  for number in 1..=rng.below(12) {
    sample = model.any_sample(edit rng)
    has_time = rng.chance(0.9)
    shown.add_check("{if has_time { "" } else { "x" }}{sample.line().trim_end()}")
    if sample.said.words().count() != 1 {
      unreadable.push((number, "expected a time, a part, and up or down"))
    } else if not has_time {
      unreadable.push((number, "expected a time such as 2027-01-06T05:00:00Z"))
    } else if not sample.is_readable() {
      unreadable.push((number, "expected up or down"))
    } else if sample.part is :c | :d {
      unneeded.push((number, "no service needs that part"))
    } else {
      good += 1
    }
  }

  text = shown.text()
  rows = text.lines().filter(row => row.contains("skipped")).map(row => "{row.trim()}")
  expect rows == row_for(unreadable) + row_for(unneeded)
  expect text.contains(" {good.with_noun("check", "checks")}\n")
  expect text.contains("No checks yet.") == (good == 0)
}

test "every page says that the history is missing, and keeps its other warnings" {
  (check, expected) = each(
    ("# Nothing", "No checks yet."),
    ("2027-01-01T00:00:00Z cache up", "No checks yet."),
    (
      "2027-01-01T00:05:01Z db down",
      "Checks begin 2027-01-01 00:05:01 UTC. Earlier time is unknown.",
    ),
    (
      "2027-01-02T09:00:00+01:00 db up",
      "Checks begin 2027-01-02 08:00:00 UTC. Earlier time is unknown.",
    ),
    (
      "9999-12-31T23:59:59Z db up",
      "Checks begin 9999-12-31 23:59:59 UTC. Earlier time is unknown.",
    ),
  )
  var shown = Screen.describing("service s promises 99% needs db")
  shown.add_check("{check}\n2027-01-01T00:00:00Z db broken")
  shown.state.read_problem = "it's gone"
  has_mistake = each(false, true)
  if has_mistake { shown.state.plan_problem = "it's wrong" }
  has_unneeded = check.contains("cache")
  foot = shown.after(each("", "d", "u", "\r"))
    .lines()
    .last_items(6 + Int(has_unneeded))
    .map(row => "{row.trim()}")
  expect (foot[0] == "Services file not applied: it's wrong") == has_mistake
  expect foot[1] == "Can't read the checks: it's gone" and foot[2].contains("skipped. Line 2")
  expect (foot[3] == "1 line skipped. Line 1: no service needs that part") == has_unneeded
  expect foot[3 + Int(has_unneeded)] == expected
}

test "the checks begin with the earliest of any part, and may be one trust period late" {
  var shown = Screen.describing(
    "trust checks for 1h\nservice s promises 99% needs a\nservice t promises 99% needs b"
  )
  (early, late) = each(("a up", "b up"), ("b down", "a up"), ("a down", "a up"), ("a up", "a down"))
  shown.add_check("2027-01-02T00:00:00Z {late}\n2027-01-01T01:00:01Z {early}")
  expect shown.text().contains("Checks begin 2027-01-01 01:00:01 UTC.")
  shown.add_check("2027-01-01T01:00:00.9Z {early}")
  expect not shown.text().contains("Checks begin")
  expect shown.after(left).contains("Checks begin 2027-01-01 01:00:00 UTC.")
}

test "the checks are late only for the month's first second in which any service is in service" {
  var shown = Screen.describing("""
    service gone promises 99% needs db
    service later promises 99% needs db
    service first promises 99% needs db
    retire gone at 2027-01-01T00:00:00Z
    launch later at 2027-01-03T00:00:00Z
    launch first at 2027-01-02T00:00:00Z
    """)
  shown.add_check("2027-01-02T00:05:01Z db up")
  expect shown.text().contains("Checks begin 2027-01-02 00:05:01 UTC.")
  shown.add_check("2027-01-02T00:05:00Z db up")
  expect not shown.text().contains("Checks begin")
  expect shown.after(left).contains("Checks begin 2027-01-02 00:05:00 UTC.")
}

test "a long reason for not applying the services is shown whole, on a second row" {
  var shown = Screen.new()
  shown.state.plan_problem =
    "line 1: expected a promise from 0% to 100%, with at most six decimal places"
  expect shown.text().contains("not applied: line 1") and shown.text().contains("decimal places")
}

test "a check at either end of the calendar doesn't break the warning" {
  var shown = Screen.describing("service s promises 99% needs db")
  shown.add_check("9999-12-31T23:59:59-23:59 db up")
  expect shown.text().contains("1 line skipped") and shown.text().contains("No checks yet.")
  shown.add_check("0000-01-01T00:00:00Z db up")
  expect not shown.text().contains("Checks begin") and not shown.text().contains("No checks")
}

type Columns = Int where 1 <= it <= 150
type Rows = Int where 1 <= it <= 40

test "no keys change the figures or break the screen, whatever its size" (
  choices: [u8; 8],
  columns: Columns,
  rows: Rows,
) {
  keys = ["\r", "d", "u", "\t", "\x1b", left, right, screen.up, screen.down]
  var shown = Screen.new((columns, rows))
  before = shown.text()
  for choice in choices { _ = shown.after(keys[choice % keys.size]) }

  _ = shown.after("\x1b")
  expect shown.after((right + screen.up).repeat(choices.size)) == before
}

test "a line that's waiting for its newline is reported" {
  var waiting = Board.new(plan.parse("service s promises 99% needs db"), Moment.epoch())
  waiting.feed("1970-01-01T00:00:00Z db down")
  var shown = Screen.of(waiting, (80, 24))
  expect shown.text().contains("0 checks, 1 unfinished line")
}

const ordinary_sizes = [(80, 24), (80, 50), (100, 30), (200, 24)]

// The names differ only at their ends.
fn long_names(count: Size, length: Size) -> List<Text> {
  List.filled_by(count, index => index.zero_pad(3).pad_start(length, 'w'))
}

test "each page has room for what it's about, however much a service needs" {
  servers = long_names(each(1, 4, 12, 40, 200), each(3, 20, 40, 100)).join(" or ")
  var shown =
    Screen.describing("service s promises 99% needs db and ({servers})", each(ordinary_sizes))
  shown.add_check("2027-01-02T00:00:00Z db down\nnonsense\n2027-01-02T00:00:00Z printer up")
  shown.state.read_problem = "it's gone"
  shown.state.plan_problem = servers  // With all five warnings, the page is at its shortest.

  outages = shown.after("\r")
  expect outages.contains("▶ █ Sat 02 00:00:00") and outages.contains("Enough to cause it: db")
  unknown = shown.after("u")
  expect unknown.contains("▶ ? Sat 02 00:05:00") and unknown.contains("No usable check: db")
  days = shown.after("d")
  expect ["Sun 03 ?", "Sat 02 █", "Fri 01 ?"].all(day => days.contains(day))
}

test "a card has all of its words, whatever the length of the service's name" {
  name = long_names(1, each(3..=75))[0]
  (promise, countdown) = each(
    ("99.99%", "4m 27s left of 4m 27s"),
    ("10.000001%", "27d 21h 35m 59s left of 27d 21h 35m 59s"),
  )
  standing = if promise == "99.99%" { "in doubt" } else { "kept" }

  // There are enough services to need a scrollbar.
  others = List.filled_by(20, index => "service s{index} promises 99% needs db").join("\n")
  var shown = Screen.describing("service {name} promises {promise} needs db\n{others}")
  text = shown.after(each("", "d"))
  expect text.contains(" {name}")
  expect screen.has_row(text, ["● unknown now  {promise} {standing}", countdown])
}

test "each part has its whole name and a strip, whatever the length of the name" {
  names = long_names(2, each(3, 18, 19, 30, 37, 38, 75, 100))
  var shown =
    Screen.describing("service s promises 99% needs {names.join(" and ")}", each(ordinary_sizes))
  shown.add_check("2027-01-02T00:00:00Z {names[0]} up\n2027-01-02T00:00:00Z {names[1]} down")

  // Names may wrap, so this joins up the rows of the explanation, once it's scrolled to its end.
  rows = shown.after("\r\t" + screen.down.repeat(20)).lines()
  details = rows.filter_map(row => row.cut_text("││").1).join("")
  joined = details.replace(" ", "").replace("│", "").replace("┃", "")
  expect joined.contains(names[0] + "▄".repeat(16)) and joined.contains(names[1] + "█".repeat(16))
}
