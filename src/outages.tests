import ./december { failing, in_december }
import ./model { Team }
import ./screen { Screen, down, explanation_rows, has_row, left }
import ./team_board { board_of, stages_of }

test "an outage is explained stage by stage" {
  var shown = Screen.new((100, 24))
  text = shown.after("\r")
  expect text.contains("Outages (2)") and has_row(text, ["▶ █ Sat 02 10:00:00", "20m 00s"])
  expect explanation_rows(text)[..6] == [
    "Sat 02 10:00:00 for 5m 00s",
    "Enough to cause it: db",
    "Sat 02 10:05:00 for 5m 00s",
    "Enough to cause it: db or (web1 and web2)",
    "Sat 02 10:10:00 for 10m 00s",
    "Enough to cause it: web1 and web2",
  ]
  expect has_row(text, ["db   ███", "█▄"]) and has_row(text, ["web1 ▄▄▄", "▄█"])
}

test "a planned outage names the maintenance" {
  var shown = Screen.new()
  text = shown.after("\r{down}")
  expect text.contains("planned until Fri 01 02:30:00")
    and text.contains("Down for maintenance: db")
  expect text.contains("db   ▒▒▒")
}

test "a new outage doesn't move the selection" {
  var shown = Screen.new()
  _ = shown.after("\r")
  shown.add_check("2027-01-03T11:00:00Z db down")
  expect shown.text().contains("Outages (3)") and shown.text().contains("▶ █ Sat 02 10:00:00")
}

test "if a late check does away with the selected outage, the next one in time is selected" {
  spells = ["10", "12", "14"].map(hour => failing("db", "{hour}:00", "{hour}:01"))
  var shown = in_december("db", [], spells)
  expect shown.after("\r{down}").contains("▶ █ Wed 02 12:00:00")
  shown.add_check("2026-12-02T12:00:00Z db up")
  text = shown.text()
  expect text.contains("Outages (2)") and text.contains("▶ █ Wed 02 14:00:00")
  expect text.contains("down 2m 00s · planned 0s · unknown 1m 00s · 99.995% available at best\n")
}

test "unknown time is listed apart, with the parts that weren't checked" {
  var shown = Screen.new()
  expect shown.after("{down}{down}\r").contains("None in this month.")
  text = shown.after("u")
  expect text.contains("unknown until now") and text.contains("No usable check: smtp")
}

test "the month can be turned from the list of outages, and Esc goes back to the wall" {
  var shown = Screen.new()
  expect shown.after("\r{down}{left}").contains("None in this month.")
  expect shown.after("\x1b").contains("admin")
}

test "Tab moves to an explanation that's too long for the screen, to scroll it" {
  var shown = Screen.new((80, 16))
  expect not shown.after("\r").contains("web3 ▄")
  expect shown.after("\t" + down.repeat(12)).contains("web3 ▄")
}

test "on a narrow screen, the explanation goes below the list" {
  var shown = Screen.new((44, 24))
  expect shown.after("\r").contains("Enough to cause it: db")
}

test "unknown time doesn't name a part that's known to be down" {
  var shown = Screen.new()
  shown.add_check("2027-01-03T11:00:00Z web1 up\n2027-01-03T11:00:00Z web1 down")
  expect shown.after("u").contains("No usable check: web1 ")  // web2 has been down since Saturday.
}

// February's runs of one verdict, found a second at a time.
fn model_spans(team: Team, index: Size) -> List<Span> {
  seconds = List
    .filled_by(model.last_second - model.february, i => model.february + i)
    .filter(second => team.is_in_service(index, second))
  seconds.chunks_by(second => team.verdict(index, second)).map(run => Span {
    period: Period { start: run[0], end: run[0] + run.size },
    verdict: team.verdict(index, run[0]),
  })
}

test "each of the model's outages is listed once, and selecting it shows its stages" (seed: Int) {
  team = model.checked_team(seed)
  var shown = Screen.of(board_of(team), (200, 70))
  _ = shown.after(down)

  // That has selected the last service on the wall.
  listed = team.listed(model.february, model.march)
  index = listed.last() else {
    expect shown.after("\r").contains("No services in this month.")
    return
  }

  for (key, is_unknown) in [("\r", false), ("u", true)] {
    spans = model_spans(team, index)
      .filter(span => span.verdict != :up and (span.verdict == :unknown) == is_unknown)
    var text = shown.after(key)
    expect text.contains(if spans.is_empty() { "None in this month." } else { "({spans.size})" })
    for span in spans.reversed() {
      row = "▶ {strips.cell(span.verdict).text} {day_and_clock(span.period.start)}"
      expect text.contains("{row} {"{span.period.seconds()}s".pad_start(15)}")
      expect text.contains("{span.verdict.name} until")
      var expected = List<Text>()
      var fresh = board_of(team)
      for stage in stages_of(edit fresh, listed.size - 1, span) {
        expected.push("{day_and_clock(stage.period.start)} for {stage.period.seconds()}s")
        expected.extend(stage.explanation.lines().map(line => "{line}"))
      }

      expect explanation_rows(text)[..expected.size] == expected
      text = shown.after(down)
    }
  }
}

test "an outage that overruns its window is listed as two, and either can be selected" {
  var shown = Screen.new()
  shown.add_check("2027-01-01T02:50:00Z db down\n2027-01-01T03:10:00Z db up")
  expect has_row(shown.after("\r{down}"), ["▶ █ Fri 01 03:00:00", "10m 00s"])
  expect has_row(shown.after(down), ["▶ ▒ Fri 01 02:50:00", "10m 00s"])
}

test "an outage of a service with forty servers can be seen on an ordinary screen" {
  servers = List.filled_by(40, i => "web-{i}.eu-west-1.example.com").join(", ")
  var shown = Screen.describing("service shop promises 99.9% needs db and 38 of ({servers})")
  shown.add_check("2027-01-02T00:00:00Z db down")
  text = shown.after("\r")
  expect text.contains("▶ █ Sat 02 00:00:00") and text.contains("Enough to cause it: db")
}

test "parts with long names can be told apart, and have their strips" {
  (a, b) =
    ("db.eu-west-1.compute.internal.example:5432", "db.eu-west-1.compute.internal.example:5433")
  var shown = Screen.describing("service s promises 99% needs {a} and {b}", (80, 30))
  shown.add_check("2027-01-02T00:00:00Z {a} up\n2027-01-02T00:00:00Z {b} down")
  details = explanation_rows(shown.after("\r")).join("")
  expect details.contains("5432▄▄▄▄") and details.contains("5433████")
}
