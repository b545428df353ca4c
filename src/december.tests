// Whole-month cases, as they're seen on the screen. The service is shop, which promises 99.9% of
// December 2026, or all but 44m 38s. Times of day are on Wednesday the 2nd.
import time
import ./board { Board }
import ./plan
import ./screen { Screen, down, explanation_rows, has_row }

// A part's checks say `result` from one time until another, or are left out if it's none.
data Spell { part: Text, from: Text, to: Text, result: Text? }

fn failing(part: Str, from: Str, to: Str) -> Spell { Spell { part, from, to, result: "down" } }
fn unchecked(part: Str, from: Str, to: Str) -> Spell { Spell { part, from, to, result: none } }

fn window(target: Str, from: Str, to: Str) -> Text {
  "maintenance of {target} from 2026-12-02T{from}:00Z to 2026-12-02T{to}:00Z"
}

// Each part is checked on every minute, and is up outside its spells.
fn december(needs: Str, windows: [Text], spells: [Spell]) -> Screen {
  services = plan.parse("service shop promises 99.9% needs {needs}\n{windows.join("\n")}")
  start = time.parse("2026-12-01T00:00:00Z") else panic("that's a time")
  var board = Board.new(services, start + 24h * 31)
  board.turn_month(-1)
  for minute in 0..31 * 1440 {
    stamp = time.format(start + 1m * minute)
    clock = if minute / 1440 == 1 { stamp[11..16] } else { "" }
    for part in services[0].setup.parts {
      spell = spells.first_where(it => it.part == part and it.from <= clock and clock < it.to)
      result: Text = if spell is some(found) { found.result else continue } else { "up" }
      board.feed("{stamp} {part} {result}\n")
    }
  }

  board.update(board.now)
  Screen.of(board, (120, 30))
}

fn spare_is_off(more_windows: [Text], more_spells: [Spell]) -> Screen {
  december(
    "2 of (x, y, z)",
    [window("part x", "10:00", "13:00")] + more_windows,
    [failing("x", "10:00", "13:00"), failing("y", "10:30", "12:30")] + more_spells,
  )
}

test "a failure while the spare is in maintenance is charged, whatever the third part did" {
  third: List<Spell> = if each(false, true) { [unchecked("z", "11:00", "12:00")] } else { [] }
  var shown = spare_is_off([], third)
  text = shown.after("\r")
  expect has_row(text, ["99.9% broken", "1h 15m 22s over"])
  expect text.contains("down 2h 00m 00s · planned 0s · unknown 0s")
  expect text.contains("Outages (1)") and text.contains("Wed 02 10:30:00 for 2h 00m 00s")
  expect text.contains("Enough to cause it: x and y ") and text.contains("Down for maintenance: x ")
}

test "all of an outage inside the service's own window is planned" {
  var shown = spare_is_off([window("service shop", "10:00", "11:00")], [])
  expect has_row(shown.text(), ["99.9% broken", " 45m 22s over"])
  expect shown.text().contains("down 1h 30m 00s · planned 30m 00s · unknown 0s")
}

test "maintenance that's enough by itself is planned, except while the failures are too" {
  var shown = december(
    "db and 2 of (x, y, z)",
    [window("part db", "10:00", "13:00")],
    [
      failing("db", "10:00", "13:00"),
      failing("y", "10:30", "12:30"),
      failing("z", "11:00", "11:10"),
    ],
  )
  text = shown.after("\r{down}")
  expect has_row(text, ["99.9% kept", " 34m 38s left"])
  expect text.contains("down 10m 00s · planned 2h 50m 00s · unknown 0s")
  expect text.contains("▶ █ Wed 02 11:00:00") and text.contains("Enough to cause it: y and z ")
}

const waiver = "In maintenance, so not held against the promise"

fn paused(window_end: Str) -> Screen {
  december("db", [window("service shop", "10:00", window_end)], [unchecked("db", "10:00", "13:00")])
}

fn db_is_paused(more_spells: [Spell]) -> Screen {
  december(
    "db and web",
    [window("part db", "10:00", "13:00")],
    [unchecked("db", "10:00", "13:00")] + more_spells,
  )
}

fn expect_unknown(take shown: Screen, standing: Str, explanation: [Str]) {
  text = shown.after("u")
  expect has_row(text, ["99.9% {standing}", " 44m 38s left"]) and text.contains("  ▄▄ ?? ▄▄ ")
  expect text.contains("down 0s · planned 0s · unknown 2h 56m 00s")
  expect text.contains("Unknown time (1)") and has_row(text, ["▶ ? Wed 02 10:04:00", "2h 56m 00s"])
  rows = explanation_rows(text)
  expect rows[..explanation.size].join("\n") == explanation.join("\n")
  expect rows[explanation.size].starts_with("──")
}

test "checks that are paused for the service's window raise no doubt" {
  expect_unknown(paused("13:00"), "kept", [
    "Wed 02 10:04:00 for 2h 56m 00s",
    "No usable check: db",
    waiver,
  ])
}

test "checks that stay paused after the window do raise doubt" {
  expect_unknown(paused("12:00"), "in doubt", [
    "Wed 02 10:04:00 for 1h 56m 00s",
    "No usable check: db",
    waiver,
    "Wed 02 12:00:00 for 1h 00m 00s",
    "No usable check: db",
  ])
}

test "a part's paused checks raise no doubt, if the other parts are known to be up" {
  expect_unknown(db_is_paused([]), "kept", [
    "Wed 02 10:04:00 for 2h 56m 00s",
    "No usable check: db",
    waiver,
  ])
  expect_unknown(db_is_paused([unchecked("web", "10:00", "13:00")]), "in doubt", [
    "Wed 02 10:04:00 for 2h 56m 00s",
    "No usable check: db, web",
  ])
}
