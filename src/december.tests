// Whole-month cases, as they're seen on the screen. The service is shop, which promises 99.9% of
// December 2026, or all but 44m 38s. Times of day are on Wednesday the 2nd.
import time
import ./board { Board }
import ./plan
import ./samples { moment }
import ./screen { Screen, down, explanation_rows, has_row, left, right }

// A part's checks say `result` from one time until another, or are left out if it's none.
pub data Spell { part: Text, from: Text, to: Text, result: Text? }

// A time is written as 10:00, or on another day as 15T10:00.
fn with_day(clock: Str) -> Text {
  if clock.contains("T") { clock } else { "02T{clock}" }
}

fn stamp_of(clock: Str) -> Text { "2026-12-{with_day(clock)}:00Z" }

const month_start = "01T00:00"
const month_end = "31T24:00"

fn failing(part: Str, from: Str, to: Str) -> Spell {
  Spell { part, from: with_day(from), to: with_day(to), result: "down" }
}

fn unchecked(part: Str, from: Str, to: Str) -> Spell {
  Spell { ..failing(part, from, to), result: none }
}

fn window(target: Str, from: Str, to: Str) -> Text {
  "maintenance of {target} from {stamp_of(from)} to {stamp_of(to)}"
}

fn change(at: Str, needs: Str) -> Text { "change shop at {stamp_of(at)} needs {needs}" }

fn first_moment() -> Moment { moment(stamp_of(month_start)) }

// Each part is checked on every minute, and is up outside its spells.
pub fn checks_file(parts: [Text], spells: [Spell]) -> Text {
  var text = ""
  start = first_moment()
  for minute in 0..31 * 1440 {
    stamp = time.format(start + 1m * minute)
    clock = stamp[8..16]
    for part in parts {
      spell = spells.first_where(it => it.part == part and it.from <= clock and clock < it.to)
      result: Text = if spell is some(found) { found.result else continue } else { "up" }
      text.add("{stamp} {part} {result}\n")
    }
  }

  text
}

fn december(needs: Str, statements: [Text], spells: [Spell], promise: Str = "99.9") -> Screen {
  services = plan.parse("service shop promises {promise}% needs {needs}\n{statements.join("\n")}")
  var board = Board.new(services, first_moment() + 24h * 31)
  board.turn_month(-1)
  board.feed(checks_file(services[0].setups.all_parts().keys(), spells))
  board.update(board.now)
  Screen.of(board, (120, 30))
}

fn spare_is_off(more_windows: [Text], more_spells: [Spell]) -> Screen {
  december(
    "2 of (x, y, z)",
    [window("part x", "10:00", "13:00")] + more_windows,
    [failing("x", "10:00", "13:00"), failing("y", "10:30", "12:30")] + more_spells,
  )
}

test "a failure while the spare is in maintenance is charged, whatever the third part did" {
  third: List<Spell> = if each(false, true) { [unchecked("z", "11:00", "12:00")] } else { [] }
  var shown = spare_is_off([], third)
  text = shown.after("\r")
  expect has_row(text, ["99.9% broken", "1h 15m 22s over"])
  expect text.contains("down 2h 00m 00s · planned 0s · unknown 0s")
  expect text.contains("Outages (1)") and text.contains("Wed 02 10:30:00 for 2h 00m 00s")
  expect text.contains("Enough to cause it: x and y ") and text.contains("Down for maintenance: x ")
}

test "all of an outage inside the service's own window is planned" {
  var shown = spare_is_off([window("service shop", "10:00", "11:00")], [])
  expect has_row(shown.text(), ["99.9% broken", " 45m 22s over"])
  expect shown.text().contains("down 1h 30m 00s · planned 30m 00s · unknown 0s")
}

test "maintenance that's enough by itself is planned, except while the failures are too" {
  var shown = december(
    "db and 2 of (x, y, z)",
    [window("part db", "10:00", "13:00")],
    [
      failing("db", "10:00", "13:00"),
      failing("y", "10:30", "12:30"),
      failing("z", "11:00", "11:10"),
    ],
  )
  text = shown.after("\r{down}")
  expect has_row(text, ["99.9% kept", " 34m 38s left"])
  expect text.contains("down 10m 00s · planned 2h 50m 00s · unknown 0s")
  expect text.contains("▶ █ Wed 02 11:00:00") and text.contains("Enough to cause it: y and z ")
}

const waiver = "In maintenance, so not held against the promise"

fn paused(window_end: Str) -> Screen {
  december("db", [window("service shop", "10:00", window_end)], [unchecked("db", "10:00", "13:00")])
}

fn db_is_paused(more_spells: [Spell]) -> Screen {
  december(
    "db and web",
    [window("part db", "10:00", "13:00")],
    [unchecked("db", "10:00", "13:00")] + more_spells,
  )
}

fn expect_unknown(take shown: Screen, standing: Str, explanation: [Str]) {
  text = shown.after("u")
  expect has_row(text, ["99.9% {standing}", " 44m 38s left"]) and text.contains("  ▄▄ ?? ▄▄ ")
  caveat = if standing == "kept" { "" } else { " at best" }
  expect text.contains("down 0s · planned 0s · unknown 2h 56m 00s · 100.000% available{caveat}\n")
  expect text.contains("Unknown time (1)") and has_row(text, ["▶ ? Wed 02 10:04:00", "2h 56m 00s"])
  rows = explanation_rows(text)
  expect rows[..explanation.size].join("\n") == explanation.join("\n")
  expect rows[explanation.size].starts_with("──")
}

test "checks that are paused for the service's window raise no doubt" {
  expect_unknown(paused("13:00"), "kept", [
    "Wed 02 10:04:00 for 2h 56m 00s",
    "No usable check: db",
    waiver,
  ])
}

test "checks that stay paused after the window do raise doubt" {
  expect_unknown(paused("12:00"), "in doubt", [
    "Wed 02 10:04:00 for 1h 56m 00s",
    "No usable check: db",
    waiver,
    "Wed 02 12:00:00 for 1h 00m 00s",
    "No usable check: db",
  ])
}

test "a part's paused checks raise no doubt, if the other parts are known to be up" {
  expect_unknown(db_is_paused([]), "kept", [
    "Wed 02 10:04:00 for 2h 56m 00s",
    "No usable check: db",
    waiver,
  ])
  expect_unknown(db_is_paused([unchecked("web", "10:00", "13:00")]), "in doubt", [
    "Wed 02 10:04:00 for 2h 56m 00s",
    "No usable check: db, web",
  ])
}

// Each part's row, with a run of the same cell written once.
fn strip_shapes(text: Str) -> List<Text> {
  rows = explanation_rows(text)
  separator = rows.find_where(row => row.starts_with("──")) else panic("there are no strips")
  rows[separator + 1..].filter(row => not row.is_empty()).map(row => {
    var shapes = row.char_list()
    shapes.dedup()
    shapes.map(shape => "{shape}").join("")
  })
}

pub fn db_is_replaced() -> List<Spell> {
  [
    failing("db", "10:00", "11:00"),
    unchecked("db", "15T00:00", month_end),
    unchecked("db2", month_start, "15T00:00"),
  ]
}

test "replacing a part keeps the outage that it had" {
  var shown = december("db", [change("15T00:00", "db2")], db_is_replaced())
  text = shown.after(each("\r", "d", "u"))
  expect has_row(text, ["99.9% broken", " 15m 22s over its 44m 38s"])
  expect text.contains("down 1h 00m 00s · planned 0s · unknown 0s") and not text.contains("skipped")
  expect text.contains("needs db2\n") and shown.after(left).contains("needs db\n")
}

test "an outage that runs across a change is one outage" {
  var shown = december(
    "a",
    [change("10:30", "b")],
    [failing("a", "10:00", "12:00"), failing("b", "10:15", "10:40")],
  )
  text = shown.after("\r")
  expect has_row(text, ["99.9% kept", " 4m 38s left"])
  expect text.contains("Outages (1)") and has_row(text, ["▶ █ Wed 02 10:00:00", "  40m 00s  │"])
  expect explanation_rows(text)[..4] == [
    "Wed 02 10:00:00 for 30m 00s",
    "Enough to cause it: a",
    "Wed 02 10:30:00 for 10m 00s",
    "Enough to cause it: b",
  ]
  expect strip_shapes(text) == ["a █", "b ▄█"]
}

test "a service's window covers whatever it needs in each second" {
  var shown = december(
    "a",
    [change("11:00", "b and c"), window("service shop", "10:00", "12:00")],
    [failing("a", "10:00", "13:00"), failing("b", "11:00", "12:10")],
  )
  charged = shown.after("\r")
  expect has_row(charged, ["99.9% kept", " 34m 38s left"]) and charged.contains("Outages (2)")
  expect charged.contains("down 10m 00s · planned 2h 00m 00s · unknown 0s")
  expect strip_shapes(charged) == ["b █", "c ▄"]
  planned = shown.after(down)
  expect strip_shapes(planned) == ["a ▒█", "b ▄▒", "c ▄"]
  expect explanation_rows(planned)[..6] == [
    "Wed 02 10:00:00 for 1h 00m 00s",
    "Enough to cause it: a",
    "Down for maintenance: a",
    "Wed 02 11:00:00 for 1h 00m 00s",
    "Enough to cause it: b",
    "Down for maintenance: b",
  ]
}

test "a part that's no longer needed raises no doubt" {
  shown = december(
    "a and b",
    [change("00:00", "a"), window("part a", "10:00", "13:00")],
    [unchecked("b", "00:00", month_end), unchecked("a", "10:00", "13:00")],
  )
  expect_unknown(shown, "kept", ["Wed 02 10:04:00 for 2h 56m 00s", "No usable check: a", waiver])
}

// What the wall's strip has for each day, at a cell to a day.
fn has_days(text: Str, days: Str) -> Bool {
  text.contains("  {days.char_list().map(day => "{day}{day}").join(" ")} ")
}

fn launched_late() -> Screen {
  december(
    "db",
    ["launch shop at 2026-12-22T00:00:00Z"],
    [unchecked("db", month_start, "22T00:00"), failing("db", "23T10:00", "23T10:15")],
  )
}

test "the time before a launch is in no figure, and earns no allowance" {
  var shown = launched_late()
  text = shown.text()
  expect has_row(text, ["● up now  99.9% broken", " 36s over its 14m 24s"])
  expect text.contains("down 15m 00s · planned 0s · unknown 0s")
  expect not text.contains("Checks begin")
  expect has_days(text, "{"·".repeat(21)}▄█{"▄".repeat(8)}")
  expect shown.after("u").contains("None in this month.")
  days = shown.after("d")
  expect days.contains("Tue 22 {"▄".repeat(72)}") and days.contains("Mon 21 {"·".repeat(72)}")
}

test "a month with no service says so, and has no other page" {
  var shown = launched_late()
  november = shown.after(each("", "d") + left)
  expect november.contains("No services in this month.") and not november.contains("shop")
  expect not november.contains("Checks begin")
  for key in ["\r", "d", "u", down] { expect shown.after(key) == november }
  expect shown.after(right).contains("▶ shop")
}

fn retired_early() -> Screen {
  december("db", ["retire shop at {stamp_of("10:30")}"], [failing("db", "10:00", "11:00")])
}

test "a retirement ends an outage, and the allowance" {
  var shown = retired_early()
  text = shown.after("\r")
  expect has_row(text, ["● not in service now  99.9% broken", " 27m 56s over its 2m 04s"])
  expect text.contains("Outages (1)") and text.contains("Wed 02 10:00:00 for 30m 00s")
  expect has_days(text, "▄█{"·".repeat(29)}")
  expect shown.after("d").contains("Thu 31 {"·".repeat(72)}")
  expect shown.after(right).contains("No services in this month.")
}

test "one second that's down is enough to fall short of 100%" {
  var shown = december("db", [], [])
  expect shown.text().contains(" · 100.000% available\n")
  shown.add_check("2026-12-02T10:00:30Z db down\n2026-12-02T10:00:31Z db up")
  expect shown.text().contains("down 1s · planned 0s · unknown 0s · 99.999% available\n")
}

test "the availability follows the totals on every page" {
  var shown = december("db", [], [failing("db", "10:00", "10:30")])
  for key in ["", "\r", "d", "u"] {
    expect shown.after(key).contains("down 30m 00s · planned 0s · unknown 0s · 99.932% available\n")
  }
}

test "planned time doesn't lower the availability" {
  var shown =
    december("db", [window("part db", "10:00", "12:00")], [failing("db", "10:00", "12:10")])
  text = shown.text()
  expect text.contains("down 10m 00s · planned 2h 00m 00s · unknown 0s · 99.977% available\n")
}

test "the availability reaches the promise just when that was kept" {
  (promise, next_minute, recovery, standing, figure) = each(
    ("99.9", "10:45", "10:44:38", "kept", "99.900"),
    ("99.9", "10:45", "10:44:39", "broken", "99.899"),
    ("99.9999", "10:01", "10:00:03", "broken", "99.9998"),
  )
  var shown = december("db", [], [failing("db", "10:00", next_minute)], promise)
  shown.add_check("2026-12-02T{recovery}Z db up")
  text = shown.text()
  expect text.contains(" {promise}% {standing} ") and text.contains(" · {figure}% available\n")
}

test "long totals and the availability can both be read at 80 columns" {
  wide = december(
    "db",
    [window("part db", month_start, "12T00:00")],
    [failing("db", month_start, "23T00:00")],
  )
  var shown = Screen.of(wide.state.board, (80, 24))
  totals = "down 11d 00h 00m 00s · planned 11d 00h 00m 00s · unknown 0s"
  for key in ["", "\r", "d", "u"] {
    expect shown.after(key).contains("   {totals}\n   64.516% available\n")
  }
}

test "the time before a launch doesn't raise the availability" {
  var shown = launched_late()
  expect shown.text().contains("99.9% broken") and shown.text().contains(" · 99.895% available\n")
}

test "a retired service's availability and needs stop at its retirement" {
  var shown = december(
    "db",
    ["retire shop at {stamp_of("10:30")}", change("15T00:00", "db2")],
    [failing("db", "10:00", "11:00")],
  )
  for key in ["\r", "d", "u"] {
    expect shown.after(key).contains(" · 98.550% available\n   needs db\n")
  }
}

test "a window that begins before the month and ends after it covers all of it" {
  target = each("service shop", "part db")
  var shown = december(
    "db",
    ["maintenance of {target} from 2026-11-30T00:00:00Z to 2027-01-02T00:00:00Z"],
    [failing("db", month_start, month_end)],
  )
  text = shown.after("\r")
  expect text.contains("down 0s · planned 31d 00h 00m 00s · unknown 0s")
  expect text.contains("Down for maintenance: db")
  strip = explanation_rows(text)[4]
  expect strip.starts_with("db ▒") and strip.replace("▒", "") == "db "
}

fn reading(result: Str, from: Str, to: Str) -> Spell { Spell { ..failing("db", from, to), result } }

test "a failure that can't be read is unknown time, and isn't passed off as up" {
  var shown = december("db", [], [reading("down timeout", "10:00", "10:04")])
  text = shown.after("u")
  expect text.contains("down 0s · planned 0s · unknown 4m 00s · 100.000% available at best\n")
  expect text.contains("99.9% kept") and text.contains(" 44,636 checks\n")
  expect explanation_rows(text)[..2] == ["Wed 02 10:00:00 for 4m 00s", "No usable check: db"]
  expect text.contains(" 4 lines skipped. Line 2044: expected a time, a part, and up or down\n")
}

test "four unreadable minutes in every hour put the promise in doubt" {
  lines = checks_file(["db"], [])
    .lines()
    .map(line => if line[14..16] < "04" { line.replace("up", "down timeout") } else { "{line}" })
  var shown = december("db", [], [unchecked("db", month_start, month_end)])
  shown.add_check(lines.join("\n"))
  expect shown.text().contains("99.9% in doubt") and shown.text().contains("unknown 2d 01h 36m 00s")
}

test "unreadable results aren't checks" {
  var shown = december("db", [], [reading("down timeout", month_start, month_end)])
  expect shown.text().contains(" No checks yet.\n") and shown.text().contains(" 0 checks\n")
  shown.add_check("2026-12-20T08:00:00Z db up")
  expect shown.text().contains("Checks begin 2026-12-20 08:00:00 UTC.")
}

test "a line with no result leaves its part unknown until the next check, whenever it's read" {
  (line, unknown, is_skipped) = each(
    ("2026-12-02T10:00:00Z db", "1m 00s", true),
    ("2026-12-02T10:00:30Z db", "30s", true),
    ("yesterday db down", "0s", true),
    ("2026-12-02T10:00:30Z db up # slow", "0s", false),
  )
  good = checks_file(["db"], [])
  arrivals: List<List<Text>> = [["{line}\n{good}"], [good + line], [good, line]]
  var shown = december("db", [], [])
  for batches in arrivals {
    shown.state.board.forget_checks()
    for batch in batches { shown.add_check(batch) }
    text = shown.text()
    expect text.contains("down 0s · planned 0s · unknown {unknown} · ")
    expect text.contains(" 1 line skipped.") == is_skipped
    expect text.contains(if is_skipped { " 44,640 checks\n" } else { " 44,641 checks\n" })
  }
}

test "an unreadable result in an outage isn't taken to be down either" {
  var shown =
    december("db", [], [reading("DOWN", "10:05", "10:06"), failing("db", "10:00", "10:10")])
  text = shown.after("\r")
  expect text.contains("Outages (2)") and text.contains("down 9m 00s · planned 0s · unknown 1m 00s")
}

test "an unreadable result raises no doubt in maintenance, and costs nothing while a spare is up" {
  unreadable: List<Spell> = [reading("DOWN", "10:05", "10:06")]
  var planned = december("db", [window("part db", "10:00", "11:00")], unreadable)
  expect planned.text().contains("down 0s · planned 0s · unknown 1m 00s · 100.000% available\n")
  var spared = december("db or spare", [], unreadable)
  expect spared.text().contains("down 0s · planned 0s · unknown 0s · 100.000% available\n")
}
