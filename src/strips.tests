import ./history { Check, History }
import ./plan

// It's judged up to second 80, and the checks run out at 70.
fn drawn(failed_at: Int, width: Size) -> Text {
  var checked = History.new(), line = Timeline.new(0)
  checked.add(List.filled_by(70, at => Check { at, has_passed: at != failed_at }))
  services = plan.parse("trust checks for 1s\nservice s promises 99% needs db")
  line.advance(services[0], Map.of_pairs([("db", checked)]), 80)
  strip(line, Period { start: 0, end: 100 }, width).map(run => run.text).join("")
}

test "a strip shows the worst second of each cell, and dots for what's to come" {
  expect drawn(25, 10) == "▄▄█▄▄▄▄?··"
}

test "a one-second outage shows at any width" {
  expect drawn(each(0..70), each(1, 7, 100, 333)).contains("█")
}
