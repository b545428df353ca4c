// Results that are neither up nor down, over a whole month.
import ./december {
  Spell, checks_file, failing, in_december, month_end, month_start, unchecked, window,
}
import ./screen { explanation_rows }

fn reading(result: Str, from: Str, to: Str) -> Spell { Spell { ..failing("db", from, to), result } }

test "a failure that can't be read is unknown time, and isn't passed off as up" {
  var shown = in_december("db", [], [reading("down timeout", "10:00", "10:04")])
  text = shown.after("u")
  expect text.contains("down 0s · planned 0s · unknown 4m 00s · 100.000% available at best\n")
  expect text.contains("99.9% kept") and text.contains(" 44,636 checks\n")
  expect explanation_rows(text)[..2] == ["Wed 02 10:00:00 for 4m 00s", "No usable check: db"]
  expect text.contains(" 4 lines skipped. Line 2044: expected a time, a part, and up or down\n")
}

test "four unreadable minutes in every hour put the promise in doubt" {
  lines = checks_file(["db"], [])
    .lines()
    .map(line => if line[14..16] < "04" { line.replace("up", "down timeout") } else { "{line}" })
  var shown = in_december("db", [], [unchecked("db", month_start, month_end)])
  shown.add_check(lines.join("\n"))
  expect shown.text().contains("99.9% in doubt") and shown.text().contains("unknown 2d 01h 36m 00s")
}

test "unreadable results aren't checks" {
  var shown = in_december("db", [], [reading("down timeout", month_start, month_end)])
  expect shown.text().contains(" No checks yet.\n") and shown.text().contains(" 0 checks\n")
  shown.add_check("2026-12-20T08:00:00Z db up")
  expect shown.text().contains("Checks begin 2026-12-20 08:00:00 UTC.")
}

test "a line with no result leaves its part unknown until the next check, whenever it's read" {
  (line, unknown, is_skipped) = each(
    ("2026-12-02T10:00:00Z db", "1m 00s", true),
    ("2026-12-02T10:00:30Z db", "30s", true),
    ("yesterday db down", "0s", true),
    ("2026-12-02T10:00:30Z db up # slow", "0s", false),
  )
  good = checks_file(["db"], [])
  arrivals: List<List<Text>> = [["{line}\n{good}"], [good + line], [good, line]]
  var shown = in_december("db", [], [])
  for batches in arrivals {
    shown.state.board.start_over(shown.state.board.services)
    for batch in batches { shown.add_check(batch) }
    text = shown.text()
    expect text.contains("down 0s · planned 0s · unknown {unknown} · ")
    expect text.contains(" 1 line skipped.") == is_skipped
    expect text.contains(if is_skipped { " 44,640 checks\n" } else { " 44,641 checks\n" })
  }
}

test "an unreadable result in an outage isn't taken to be down" {
  var shown =
    in_december("db", [], [reading("DOWN", "10:05", "10:06"), failing("db", "10:00", "10:10")])
  text = shown.after("\r")
  expect text.contains("Outages (2)") and text.contains("down 9m 00s · planned 0s · unknown 1m 00s")
}

test "an unreadable result raises no doubt in maintenance, and costs nothing while a spare is up" {
  unreadable: List<Spell> = [reading("DOWN", "10:05", "10:06")]
  var planned = in_december("db", [window("part db", "10:00", "11:00")], unreadable)
  expect planned.text().contains("down 0s · planned 0s · unknown 1m 00s · 100.000% available\n")
  var spared = in_december("db or spare", [], unreadable)
  expect spared.text().contains("down 0s · planned 0s · unknown 0s · 100.000% available\n")
}
