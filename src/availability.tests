import ./december { failing, in_december, month_start, window }
import ./model
import ./screen { Screen }
import ./team_board { board_of, index_of }

test "the availability has three decimal places, or as many as the promise shows" {
  expect places_for(0) == 3 and places_for(100) == 3
  expect places_for(99.9) == 3 and places_for(99.999) == 3
  expect places_for(99.9999) == 4 and places_for(99.000100) == 4
  expect places_for(99.99999) == 5
  expect places_for(99.999999) == 6 and places_for(0.000001) == 6
}

test "a share is rounded down" {
  expect share(2, 3, 3) == 66.666 and share(2, 3, 4) == 66.6666
  expect share(2, 3, 5) == 66.66666 and share(2, 3, 6) == 66.666666
  expect share(999, 1000, 3) == 99.9
  expect share(0, 1, 3) == 0 and share(1, 1, 3) == 100
}

test "the availability is the model's, in a month that's over and in one that isn't" (seed: Int) {
  team = model.checked_team(seed)
  var board = board_of(team)
  for (start, end) in [(model.february, model.last_second), (0, model.february)] {
    for shown in board.accounts {
      found = reached(shown).map(figure => (figure.percent.units, figure.places, figure.is_certain))
      expected = team.availability(index_of(shown), start, end)
      expect found
        == expected.map(((per_million, is_certain)) => (per_million * 100, 4, is_certain))
    }

    board.turn_month(-1)
  }
}

test "one second that's down is enough to fall short of 100%" {
  var shown = in_december("db", [], [])
  expect shown.text().contains(" · 100.000% available\n")
  shown.add_check("2026-12-02T10:00:30Z db down\n2026-12-02T10:00:31Z db up")
  expect shown.text().contains("down 1s · planned 0s · unknown 0s · 99.999% available\n")
}

test "the availability follows the totals on every page" {
  var shown = in_december("db", [], [failing("db", "10:00", "10:30")])
  for key in ["", "\r", "d", "u"] {
    expect shown.after(key).contains("down 30m 00s · planned 0s · unknown 0s · 99.932% available\n")
  }
}

test "planned time doesn't lower the availability" {
  var shown =
    in_december("db", [window("part db", "10:00", "12:00")], [failing("db", "10:00", "12:10")])
  text = shown.text()
  expect text.contains("down 10m 00s · planned 2h 00m 00s · unknown 0s · 99.977% available\n")
}

test "the availability reaches the promise just when the promise was kept" {
  (promise, next_minute, recovery, standing, figure) = each(
    ("99.9", "10:45", "10:44:38", "kept", "99.900"),
    ("99.9", "10:45", "10:44:39", "broken", "99.899"),
    ("99.9999", "10:01", "10:00:03", "broken", "99.9998"),
  )
  var shown = in_december("db", [], [failing("db", "10:00", next_minute)], promise)
  shown.add_check("2026-12-02T{recovery}Z db up")
  text = shown.text()
  expect text.contains(" {promise}% {standing} ") and text.contains(" · {figure}% available\n")
}

test "long totals and the availability can both be read at 80 columns" {
  wide = in_december(
    "db",
    [window("part db", month_start, "12T00:00")],
    [failing("db", month_start, "23T00:00")],
  )
  var shown = Screen.of(wide.state.board, (80, 24))
  totals = "down 11d 00h 00m 00s · planned 11d 00h 00m 00s · unknown 0s"
  for key in ["", "\r", "d", "u"] {
    expect shown.after(key).contains("   {totals}\n   64.516% available\n")
  }
}
