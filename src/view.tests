import ./plan
import ./screen { Screen, left, right }

test "the arrows turn the month" {
  var shown = Screen.new()
  expect shown.after(left).contains("December 2026")
  expect shown.after(right + right).contains("January 2027")
}

test "skipped lines are reported" {
  var shown = Screen.new()
  expect not shown.text().contains("skipped")
  shown.add_check("2027-01-03T12:00:00Z db broken")
  expect shown.text().contains("1 line skipped. Line 12: expected up or down")
}

type Columns = Int where 1 <= it <= 150
type Rows = Int where 1 <= it <= 40

test "no keys change the figures or break the screen, whatever its size" (
  choices: [u8; 8],
  columns: Columns,
  rows: Rows,
) {
  keys = ["\r", "d", "u", "\t", "\x1b", left, right, screen.up, screen.down]
  var shown = Screen.new((columns, rows))
  before = shown.text()
  for choice in choices { _ = shown.after(keys[choice % keys.size]) }

  _ = shown.after("\x1b")
  expect shown.after((right + screen.up).repeat(choices.size)) == before
}

test "a line that's waiting for its newline is reported" {
  var waiting = Board.new(plan.parse("service s promises 99% needs db"), Moment.epoch())
  waiting.feed("1970-01-01T00:00:00Z db down")
  var shown = Screen.of(waiting, (80, 24))
  expect shown.text().contains("0 checks, 1 unfinished line")
}
