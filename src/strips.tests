import ./history { Check, History }
import ./plan

// It's judged up to second 80, and the checks run out at 70.
fn drawn(failed_at: Int, width: Size) -> Text {
  var checked = History.new(), line = Timeline.new(0)
  checked.add(List.filled_by(70, at => Check {
    at,
    outcome: if at == failed_at { :failed } else { :passed },
  }))

  services = plan.parse("trust checks for 1s\nservice s promises 99% needs db")
  line.advance(services[0].criteria, Map.of_pairs([("db", checked)]), 80)
  strip(line, Period { start: 0, end: 100 }, width).map(run => run.text).join("")
}

test "a strip shows the worst second of each cell, and dots for what's to come" {
  expect drawn(25, 10) == "▄▄█▄▄▄▄?··"
}

test "a one-second outage shows at any width" {
  expect drawn(each(0..70), each(1, 7, 100, 333)).contains("█")
}

test "each verdict has its own shape and color" {
  expect Verdict.all.map(verdict => (cell(verdict).text, cell(verdict).style)) == [
    ("▄", Style { color: :green }),
    ("█", Style { color: :red }),
    ("▒", Style { color: :cyan }),
    ("?", Style { color: :yellow }),
  ]
}

test "a second that's unknown shows, unless its cell has one that's down" {
  // These are the shapes of four seconds: ▄▒?█
  var checked = History.new(), line = Timeline.new(0)
  checked.add([0, 1, 3].map(at => Check { at, outcome: if at == 0 { :passed } else { :failed } }))
  services = plan.parse("""
    trust checks for 1s
    service s promises 99% needs db
    maintenance of part db from 1970-01-01T00:00:01Z to 1970-01-01T00:00:02Z
    """)
  line.advance(services[0].criteria, Map.of_pairs([("db", checked)]), 4)
  shown = [1, 2, 3, 4].map(end => strip(line, Period { start: 0, end }, 1)[0].text)
  expect shown == ["▄", "▒", "?", "█"]
  expect strip(line, Period { start: 0, end: 4 }, 8).map(run => run.text).join("") == "▄▄▒▒??██"
}
