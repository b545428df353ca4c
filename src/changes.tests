// Changes of needs, launches and retirements, over a whole month.
import ./december {
  change, db_is_replaced, failing, in_december, month_start, stamp_of, unchecked, window,
}
import ./screen { Screen, down, explanation_rows, has_row, left, right }

// Each part's row, with a run of the same cell written once.
fn strip_shapes(text: Str) -> List<Text> {
  rows = explanation_rows(text)
  separator = rows.find_where(row => row.starts_with("──")) else panic("there are no strips")
  rows[separator + 1..].filter(row => not row.is_empty()).map(row => {
    var shapes = row.char_list()
    shapes.dedup()
    shapes.map(shape => "{shape}").join("")
  })
}

test "replacing a part keeps the outage that it had" {
  var shown = in_december("db", [change("15T00:00", "db2")], db_is_replaced())
  text = shown.after(each("\r", "d", "u"))
  expect has_row(text, ["99.9% broken", " 15m 22s over its 44m 38s"])
  expect text.contains("down 1h 00m 00s · planned 0s · unknown 0s") and not text.contains("skipped")
  expect text.contains("needs db2\n") and shown.after(left).contains("needs db\n")
}

test "an outage that runs across a change is one outage" {
  var shown = in_december(
    "a",
    [change("10:30", "b")],
    [failing("a", "10:00", "12:00"), failing("b", "10:15", "10:40")],
  )
  text = shown.after("\r")
  expect has_row(text, ["99.9% kept", " 4m 38s left"])
  expect text.contains("Outages (1)") and has_row(text, ["▶ █ Wed 02 10:00:00", "  40m 00s  │"])
  expect explanation_rows(text)[..4] == [
    "Wed 02 10:00:00 for 30m 00s",
    "Enough to cause it: a",
    "Wed 02 10:30:00 for 10m 00s",
    "Enough to cause it: b",
  ]
  expect strip_shapes(text) == ["a █", "b ▄█"]
}

test "a service's window covers whatever it needs in each second" {
  var shown = in_december(
    "a",
    [change("11:00", "b and c"), window("service shop", "10:00", "12:00")],
    [failing("a", "10:00", "13:00"), failing("b", "11:00", "12:10")],
  )
  charged = shown.after("\r")
  expect has_row(charged, ["99.9% kept", " 34m 38s left"]) and charged.contains("Outages (2)")
  expect charged.contains("down 10m 00s · planned 2h 00m 00s · unknown 0s")
  expect strip_shapes(charged) == ["b █", "c ▄"]
  planned = shown.after(down)
  expect strip_shapes(planned) == ["a ▒█", "b ▄▒", "c ▄"]
  expect explanation_rows(planned)[..6] == [
    "Wed 02 10:00:00 for 1h 00m 00s",
    "Enough to cause it: a",
    "Down for maintenance: a",
    "Wed 02 11:00:00 for 1h 00m 00s",
    "Enough to cause it: b",
    "Down for maintenance: b",
  ]
}

// What the wall's strip has for each day, at a cell to a day.
fn has_days(text: Str, days: Str) -> Bool {
  text.contains("  {days.char_list().map(day => "{day}{day}").join(" ")} ")
}

fn launched_late() -> Screen {
  in_december(
    "db",
    ["launch shop at 2026-12-22T00:00:00Z"],
    [unchecked("db", month_start, "22T00:00"), failing("db", "23T10:00", "23T10:15")],
  )
}

test "the time before a launch is in no figure, and earns no allowance" {
  var shown = launched_late()
  text = shown.text()
  expect has_row(text, ["● up now  99.9% broken", " 36s over its 14m 24s"])
  expect text.contains("down 15m 00s · planned 0s · unknown 0s")
  expect not text.contains("Checks begin")
  expect has_days(text, "{"·".repeat(21)}▄█{"▄".repeat(8)}")
  expect shown.after("u").contains("None in this month.")
  days = shown.after("d")
  expect days.contains("Tue 22 {"▄".repeat(72)}") and days.contains("Mon 21 {"·".repeat(72)}")
}

test "a month with no service says so, and has no other page" {
  var shown = launched_late()
  november = shown.after(each("", "d") + left)
  expect november.contains("No services in this month.") and not november.contains("shop")
  expect not november.contains("Checks begin")
  for key in ["\r", "d", "u", down] { expect shown.after(key) == november }
  expect shown.after(right).contains("▶ shop")
}

fn retired_early() -> Screen {
  in_december("db", ["retire shop at {stamp_of("10:30")}"], [failing("db", "10:00", "11:00")])
}

test "a retirement ends an outage, and the allowance" {
  var shown = retired_early()
  text = shown.after("\r")
  expect has_row(text, ["● not in service now  99.9% broken", " 27m 56s over its 2m 04s"])
  expect text.contains("Outages (1)") and text.contains("Wed 02 10:00:00 for 30m 00s")
  expect has_days(text, "▄█{"·".repeat(29)}")
  expect shown.after("d").contains("Thu 31 {"·".repeat(72)}")
  expect shown.after(right).contains("No services in this month.")
}

test "the time before a launch doesn't raise the availability" {
  var shown = launched_late()
  expect shown.text().contains("99.9% broken") and shown.text().contains(" · 99.895% available\n")
}

test "a retired service's availability and needs stop at its retirement" {
  var shown = in_december(
    "db",
    ["retire shop at {stamp_of("10:30")}", change("15T00:00", "db2")],
    [failing("db", "10:00", "11:00")],
  )
  for key in ["\r", "d", "u"] {
    expect shown.after(key).contains(" · 98.550% available\n   needs db\n")
  }
}
