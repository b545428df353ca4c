import time
import ./board
import ./model
import ./plan
import ./samples { moment }
import ./screen { Screen, down, has_row }
import ./team_board { board_of }

test "each service has its state, its allowance, its days and its totals" {
  var shown = Screen.new()
  text = shown.text()
  expect has_row(text, ["▶ shop  ● up now  99.9% kept", "24m 38s left of 44m 38s"])
  expect text.contains("▒ █ ▄ · ·") and text.contains("down 20m 00s · planned 30m 00s · unknown 0s")
  expect has_row(text, ["admin  ● up now  99.99% broken", "5m 33s over its 4m 27s"])
  expect has_row(text, ["mail  ● unknown now  99% in doubt", "7h 26m 24s left of 7h 26m 24s"])
  expect text.contains("down 0s · planned 0s · unknown 2d 12h 00m 00s")
}

test "the allowance counts down during an outage" {
  var shown = Screen.new()
  shown.add_check("2027-01-03T12:00:00Z web3 down")
  expect has_row(shown.text(), ["shop  ● down", "24m 38s left"])
  shown.wait(1s)
  expect has_row(shown.text(), ["shop  ● down", "24m 37s left"])
}

test "a short screen scrolls to the selected service" {
  var shown = Screen.new((80, 10))
  expect not shown.text().contains("mail")
  expect shown.after(down + down).contains("▶ mail")
}

test "each card has the model's figures, for any team" (seed: Int) {
  team = model.checked_team(seed)
  var shown = Screen.of(board_of(team), (80, 24))
  rows = shown.text().lines().map(row => "{row.trim()}")
  listed = team.listed(model.february, model.march)
  expect rows.count(row => row.contains("●")) == listed.size
  for index in listed {
    allowance = team.allowance(index, model.february, model.march)
    [up, charged, planned, unknown] =
      team.totals(index, model.february, model.last_second) else panic("there are four")
    standing = if charged > allowance {
      "broken"
    } else if charged + unknown - team.waived(index, model.february, model.last_second)
        > allowance {
      "in doubt"
    } else {
      "kept"
    }

    left = if charged > allowance {
      "{charged - allowance}s over its {allowance}s"
    } else {
      "{allowance - charged}s left of {allowance}s"
    }

    today = if charged > 0 {
      "█"
    } else if unknown > 0 {
      "?"
    } else if planned > 0 {
      "▒"
    } else if up > 0 {
      "▄"
    } else {
      "·"
    }

    now = if team.is_in_service(index, model.last_second) {
      team.verdict(index, model.last_second).name
    } else {
      "not in service"
    }

    top = rows.find_where(row => row.contains("s{index}  ●")) else panic("it has no card")
    expect rows[top].contains("● {now} now  99.9998% {standing} ")
    expect rows[top].ends_with(" {left}")
    expect rows[top + 1].starts_with("{today}{" ·".repeat(27)}")
    var totals = "down {charged}s · planned {planned}s · unknown {unknown}s"
    if team.availability(index, model.february, model.last_second) is some((share, is_certain)) {
      totals.add(" · {share / 10_000}.{(share % 10_000).zero_pad(4)}% available")
      if not is_certain { totals.add(" at best") }
    }

    expect rows[top + 2] == totals
  }
}

test "a promise of 100% is kept until the first second that's down" {
  var shown = Screen.of(
    board.Board.new(plan.parse("service s promises 100% needs db"), Moment.epoch()),
    (80, 24),
  )
  shown.add_check("1970-01-01T00:00:00Z db down")
  expect has_row(shown.text(), ["100% kept", " 0s left of 0s"])
  shown.wait(1s)
  expect has_row(shown.text(), ["100% broken", " 1s over its 0s"])
}

test "only good news is green" {
  var shown = Screen.new()
  expect shown.has_in_color("● up", :green) and shown.has_in_color("kept", :green)
  expect shown.has_in_color("● unknown", :yellow) and shown.has_in_color("in doubt", :yellow)
  expect shown.has_in_color("broken", :red) and shown.has_in_color("5m 33s over", :red)
}

test "the gauge is as empty once the allowance is overspent as when it ran out" {
  var shown = Screen.new()
  gauge_row = shown.text().lines().find_where(row => row.contains("▶ shop")) else panic("no card")
  partly_spent = "{shown.text().lines()[gauge_row + 1]}"
  shown.add_check("2027-01-03T12:00:00Z db down")
  shown.wait(24m + 38s)
  spent = "{shown.text().lines()[gauge_row + 1]}"
  expect spent.cut_text("· ").1 != partly_spent.cut_text("· ").1
  shown.wait(1h)
  expect shown.text().lines()[gauge_row + 1] == spent
}

test "a long name doesn't hide that a service is down, or how its promise stands" {
  var shown =
    Screen.describing("service payments-gateway-production-eu-west-1 promises 99% needs db")
  shown.add_check("2027-01-01T00:00:00Z db down\n2027-01-03T12:00:00Z db down")
  expect shown.text().contains("● down now  99% in doubt")
}

test "the needs on show are those of the month's latest second so far" {
  var shown = Screen.describing("""
    service s promises 99% needs a
    change s at 2026-12-31T23:59:59Z needs b
    change s at 2027-01-01T00:00:00Z needs c
    change s at 2027-01-03T12:00:01Z needs d
    """)
  expect shown.after("d").contains("needs c\n")
  shown.wait(1s)
  expect shown.text().contains("needs d\n")
  expect shown.after(screen.left).contains("needs b\n")
}

test "the needs on show are those of the launch until then, and stop at the retirement" {
  var shown = Screen.describing("""
    service s promises 99% needs a
    change s at 2027-01-03T12:00:02Z needs b
    launch s at 2027-01-03T12:00:02Z
    change s at 2027-01-03T12:00:03Z needs c
    retire s at 2027-01-03T12:00:04Z
    change s at 2027-01-03T12:00:04Z needs d
    """)
  _ = shown.after(each("\r", "d", "u"))
  for part in ["b", "b", "b", "c", "c", "c"] {
    expect shown.text().contains("needs {part}\n")
    shown.wait(1s)
  }
}

test "a service is in service from its launch, up to but not including its retirement" {
  var shown = Screen.describing("""
    service s promises 50% needs db
    launch s at 2027-01-03T12:00:01Z
    retire s at 2027-01-03T12:00:04Z
    """)
  shown.add_check("2027-01-01T00:00:00Z db up\n2027-01-03T12:00:00Z db down")
  for (status, left) in [
    ("not in service now  50% kept", " 1s left of 1s"),
    ("down now  50% kept", " 1s left of 1s"),
    ("down now  50% kept", " 0s left of 1s"),
    ("down now  50% broken", " 1s over its 1s"),
    ("not in service now  50% broken", " 2s over its 1s"),
    ("not in service now  50% broken", " 2s over its 1s"),
  ] {
    expect has_row(shown.text(), ["● {status}", left])
    shown.wait(1s)
  }
}

test "the availability appears after the first second in service, and keeps up" {
  var shown = Screen.describing("service s promises 99% needs db\nlaunch s at 2027-01-03T12:00:00Z")
  shown.add_check("2027-01-03T12:00:00Z db down")
  expect not shown.text().contains("available")
  shown.wait(1s)
  expect shown.text().contains(" · 0.000% available\n")
  shown.wait(2s)
  shown.add_check("2027-01-03T12:00:01Z db up")
  expect shown.text().contains(" · 66.666% available\n")
  shown.wait(1s)
  expect shown.text().contains(" · 75.000% available\n")
}

test "a service that was never checked isn't passed off as available" {
  var shown = Screen.describing("service s promises 99% needs db")
  expect shown.after(each("", "\r", "d", "u")).contains(" 100.000% available at best\n")
}

test "the availability gets a row of its own just when it doesn't fit after the totals" {
  // There are enough services to need a scrollbar on the wall.
  others = List.filled_by(20, index => "service s{index} promises 99% needs db").join("\n")
  (key, least_columns) = each(("", 82), ("d", 81))
  columns = each(80..=83)
  var shown = Screen.describing("service s promises 99.999999% needs db\n{others}", (columns, 24))
  rows = shown.after(key).lines()
  totals = "down 0s · planned 0s · unknown 2d 12h 00m 00s"
  at = rows.find_where(row => row.contains(totals)) else panic("it has no totals")
  if columns >= least_columns {
    expect rows[at].contains("{totals} · 100.000000% available at best")
    expect not rows[at + 1].contains("available")
  } else {
    expect rows[at + 1].starts_with("   100.000000% available at best")
    expect not rows[at].contains("%")
  }
}

test "the present month's availability is of its time so far, and there's none before a launch" {
  services = plan.parse("""
    service shop promises 99.9% needs db
    service later promises 99.9% needs db
    change later at 2027-01-10T00:00:00Z needs db2
    launch later at 2027-01-20T00:00:00Z
    """)
  start = moment("2027-01-01T00:00:00Z")
  var shown = Screen.of(board.Board.new(services, start + 24h), (80, 24))
  for minute in 0..2 * 1440 {
    at = time.format(start + 1m * minute)
    shown.add_check("{at} db {if 600 <= minute < 630 { "down" } else { "up" }}\n{at} db2 up")
  }

  expect has_row(shown.text(), ["shop", "99.9% kept"])
  expect shown.text().contains(" · 97.916% available\n")
  shown.wait(24h)
  expect shown.text().contains(" · 98.958% available\n")
  expect shown.after(down).count("available") == 1
  for key in ["\r", "d", "u"] {
    expect shown.after(key).contains("down 0s · planned 0s · unknown 0s\n   needs db2\n")
  }
}

test "the selected card's availability is whole, as cards of two heights scroll or just fit" {
  // At this width, a figure of six places fits after the totals only if there's no scrollbar.
  var shown = Screen.describing(
    """
      service a promises 99.999999% needs db
      service b promises 99% needs db
      service c promises 99.999999% needs db
      """,
    (81, each(11..=21)),
  )
  for (key, name) in [("", "a"), (down, "b"), (down, "c"), (screen.up + screen.up, "a")] {
    rows = shown.after(key).lines()
    top = rows.find_where(row => row.contains("▶ {name}")) else panic("it has no card")
    expect rows[top + 2..top + 4].any(row => row.contains("% available at best"))
  }
}
