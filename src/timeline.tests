import ./history { Check, History }
import ./setups { Setup, Setups }

const all_time = Period { start: 0, end: 1000 }

fn both() -> Criteria {
  Criteria {
    setups: Setups.new(Setup { need: :at_least(2, [:part(0), :part(1)]), parts: ["a", "b"] }),
    trust: 50,
  }
}

fn down_between(start: Int, end: Int) -> History {
  var checked = History.new()
  checked.add([
    Check { at: 0, outcome: :passed },
    Check { at: start, outcome: :failed },
    Check { at: end, outcome: :passed },
  ])
  checked
}

fn overlapping() -> Histories {
  Map.of_pairs([("a", down_between(10, 30)), ("b", down_between(20, 40))])
}

fn judged_until(end: Int) -> Timeline {
  var line = Timeline.new(0)
  line.advance(both(), overlapping(), end)
  line
}

test "failures that overlap are one outage, and each second is charged once" {
  line = judged_until(100)
  expect line.spans.map(span => (span.period.end, span.verdict))
    == [(10, :up), (40, :down), (80, :up), (100, :unknown)]
  expect Verdict.all.map(verdict => line.seconds(verdict, all_time)) == [50, 30, 0, 20]
}

test "an outage is shared between the periods that it crosses" {
  line = judged_until(100)
  expect line.seconds(:down, Period { start: 0, end: 15 }) == 5
  expect line.seconds(:down, Period { start: 15, end: 200 }) == 25
  expect line.seconds(:unknown, Period { start: 100, end: 200 }) == 0
}

test "rewinding and advancing again changes nothing" {
  var line = judged_until(100)
  line.rewind(each(-5, 0, 10, 25, 40, 99, 100, 150))
  line.advance(both(), overlapping(), 100)
  expect line == judged_until(100)
}
