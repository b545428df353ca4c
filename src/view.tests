import ./plan
import ./screen { Screen, left, right }

test "the arrows turn the month" {
  var shown = Screen.new()
  expect shown.after(left).contains("December 2026")
  expect shown.after(right + right).contains("January 2027")
}

test "skipped lines are reported" {
  var shown = Screen.new()
  expect not shown.text().contains("skipped")
  shown.add_check("2027-01-03T12:00:00Z db broken")
  expect shown.text().contains("1 line skipped. Line 12: expected up or down")
}

type Columns = Int where 1 <= it <= 150
type Rows = Int where 1 <= it <= 40

test "no keys change the figures or break the screen, whatever its size" (
  choices: [u8; 8],
  columns: Columns,
  rows: Rows,
) {
  keys = ["\r", "d", "u", "\t", "\x1b", left, right, screen.up, screen.down]
  var shown = Screen.new((columns, rows))
  before = shown.text()
  for choice in choices { _ = shown.after(keys[choice % keys.size]) }

  _ = shown.after("\x1b")
  expect shown.after((right + screen.up).repeat(choices.size)) == before
}

test "a line that's waiting for its newline is reported" {
  var waiting = Board.new(plan.parse("service s promises 99% needs db"), Moment.epoch())
  waiting.feed("1970-01-01T00:00:00Z db down")
  var shown = Screen.of(waiting, (80, 24))
  expect shown.text().contains("0 checks, 1 unfinished line")
}

const ordinary_sizes = [(80, 24), (80, 50), (100, 30), (200, 24)]

// The names differ only at their ends.
fn long_names(count: Size, length: Size) -> List<Text> {
  List.filled_by(count, index => index.zero_pad(3).pad_start(length, 'w'))
}

test "each page has room for what it's about, however much a service needs" {
  servers = long_names(each(1, 4, 12, 40, 200), each(3, 20, 40, 100)).join(" or ")
  var shown =
    Screen.describing("service s promises 99% needs db and ({servers})", each(ordinary_sizes))
  shown.add_check("2027-01-02T00:00:00Z db down\nnonsense")
  shown.state.read_problem = "it's gone"  // With both warnings, the page is at its shortest.

  outages = shown.after("\r")
  expect outages.contains("▶ █ Sat 02 00:00:00") and outages.contains("Enough to cause it: db")
  unknown = shown.after("u")
  expect unknown.contains("▶ ? Sat 02 00:05:00") and unknown.contains("No usable check: db")
  days = shown.after("d")
  expect ["Sun 03 ?", "Sat 02 █", "Fri 01 ?"].all(day => days.contains(day))
}
