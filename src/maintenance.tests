// What a window excuses, and what it doesn't, over a whole month.
import ./december { Spell, change, failing, in_december, month_end, month_start, unchecked, window }
import ./screen { Screen, down, explanation_rows, has_row }

fn spare_is_off(more_windows: [Text], more_spells: [Spell]) -> Screen {
  in_december(
    "2 of (x, y, z)",
    [window("part x", "10:00", "13:00")] + more_windows,
    [failing("x", "10:00", "13:00"), failing("y", "10:30", "12:30")] + more_spells,
  )
}

test "a failure while the spare is in maintenance is charged, whatever the third part did" {
  third: List<Spell> = if each(false, true) { [unchecked("z", "11:00", "12:00")] } else { [] }
  var shown = spare_is_off([], third)
  text = shown.after("\r")
  expect has_row(text, ["99.9% broken", "1h 15m 22s over"])
  expect text.contains("down 2h 00m 00s · planned 0s · unknown 0s")
  expect text.contains("Outages (1)") and text.contains("Wed 02 10:30:00 for 2h 00m 00s")
  expect text.contains("Enough to cause it: x and y ") and text.contains("Down for maintenance: x ")
}

test "all of an outage inside the service's own window is planned" {
  var shown = spare_is_off([window("service shop", "10:00", "11:00")], [])
  expect has_row(shown.text(), ["99.9% broken", " 45m 22s over"])
  expect shown.text().contains("down 1h 30m 00s · planned 30m 00s · unknown 0s")
}

test "maintenance that's enough by itself is planned, except while the failures are too" {
  var shown = in_december(
    "db and 2 of (x, y, z)",
    [window("part db", "10:00", "13:00")],
    [
      failing("db", "10:00", "13:00"),
      failing("y", "10:30", "12:30"),
      failing("z", "11:00", "11:10"),
    ],
  )
  text = shown.after("\r{down}")
  expect has_row(text, ["99.9% kept", " 34m 38s left"])
  expect text.contains("down 10m 00s · planned 2h 50m 00s · unknown 0s")
  expect text.contains("▶ █ Wed 02 11:00:00") and text.contains("Enough to cause it: y and z ")
}

const waiver = "In maintenance, so not held against the promise"

fn paused(window_end: Str) -> Screen {
  in_december(
    "db",
    [window("service shop", "10:00", window_end)],
    [unchecked("db", "10:00", "13:00")],
  )
}

fn db_is_paused(more_spells: [Spell]) -> Screen {
  in_december(
    "db and web",
    [window("part db", "10:00", "13:00")],
    [unchecked("db", "10:00", "13:00")] + more_spells,
  )
}

fn expect_unknown(take shown: Screen, standing: Str, explanation: [Str]) {
  text = shown.after("u")
  expect has_row(text, ["99.9% {standing}", " 44m 38s left"]) and text.contains("  ▄▄ ?? ▄▄ ")
  caveat = if standing == "kept" { "" } else { " at best" }
  expect text.contains("down 0s · planned 0s · unknown 2h 56m 00s · 100.000% available{caveat}\n")
  expect text.contains("Unknown time (1)") and has_row(text, ["▶ ? Wed 02 10:04:00", "2h 56m 00s"])
  rows = explanation_rows(text)
  expect rows[..explanation.size].join("\n") == explanation.join("\n")
  expect rows[explanation.size].starts_with("──")
}

test "checks that are paused for the service's window raise no doubt" {
  expect_unknown(paused("13:00"), "kept", [
    "Wed 02 10:04:00 for 2h 56m 00s",
    "No usable check: db",
    waiver,
  ])
}

test "checks that stay paused after the service's window raise doubt" {
  expect_unknown(paused("12:00"), "in doubt", [
    "Wed 02 10:04:00 for 1h 56m 00s",
    "No usable check: db",
    waiver,
    "Wed 02 12:00:00 for 1h 00m 00s",
    "No usable check: db",
  ])
}

test "a part's paused checks raise no doubt, if the other parts are known to be up" {
  expect_unknown(db_is_paused([]), "kept", [
    "Wed 02 10:04:00 for 2h 56m 00s",
    "No usable check: db",
    waiver,
  ])
  expect_unknown(db_is_paused([unchecked("web", "10:00", "13:00")]), "in doubt", [
    "Wed 02 10:04:00 for 2h 56m 00s",
    "No usable check: db, web",
  ])
}

test "a part that's no longer needed raises no doubt" {
  shown = in_december(
    "a and b",
    [change("00:00", "a"), window("part a", "10:00", "13:00")],
    [unchecked("b", "00:00", month_end), unchecked("a", "10:00", "13:00")],
  )
  expect_unknown(shown, "kept", ["Wed 02 10:04:00 for 2h 56m 00s", "No usable check: a", waiver])
}

test "a window that begins before the month and ends after it covers all of it" {
  target = each("service shop", "part db")
  var shown = in_december(
    "db",
    ["maintenance of {target} from 2026-11-30T00:00:00Z to 2027-01-02T00:00:00Z"],
    [failing("db", month_start, month_end)],
  )
  text = shown.after("\r")
  expect text.contains("down 0s · planned 31d 00h 00m 00s · unknown 0s")
  expect text.contains("Down for maintenance: db")
  strip = explanation_rows(text)[4]
  expect strip.starts_with("db ▒") and strip.replace("▒", "") == "db "
}

test "a window excuses the seconds inside it, even of a failure that began earlier" {
  var shown =
    in_december("db", [window("service shop", "10:10", "12:00")], [failing("db", "10:00", "12:00")])
  text = shown.after("\r")
  expect text.contains("Outages (2)") and has_row(text, ["█ Wed 02 10:00:00", "  10m 00s"])
  expect has_row(text, ["▒ Wed 02 10:10:00", " 1h 50m 00s"])
  expect has_row(text, ["99.9% kept", " 34m 38s left of 44m 38s"])
  expect text.contains(" · 99.977% available\n")
}

test "a window that's written in another time zone can be the month's last hour" {
  target = each("service shop", "part db")
  var shown = in_december(
    "db",
    ["maintenance of {target} from 2027-01-01T00:00:00+01:00 to 2027-01-01T01:00:00+01:00"],
    [failing("db", "31T22:30", month_end)],
  )
  shown.wait(1s)  // In the second that it ends, an outage is said to last until now.
  text = shown.after("\r")
  expect text.contains("down 30m 00s · planned 1h 00m 00s · unknown 0s · 99.932% available\n")
  expect text.contains("planned until Fri 01 00:00:00")
}
