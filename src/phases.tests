import ./history { Check, History }
import ./setups { Setup, Setups }

test "a phase ends when a check changes or expires, or maintenance begins or ends" {
  var checked = History.new()
  checked.add([
    Check { at: 0, outcome: :passed },
    Check { at: 20, outcome: :passed },
    Check { at: 40, outcome: :failed },
  ])
  windows: List<Period> = [Period { start: 55, end: 80 }, Period { start: 50, end: 55 }]
  pair = Criteria {
    setups: Setups.new(Setup {
      need: :at_least(1, [:part(0), :part(1)]),
      parts: ["a", "never-checked"],
    }),
    trust: 30,
    part_maintenance: Map.of_pairs([("never-checked", windows)]),
  }

  histories: Histories = Map.of_pairs([("a", checked)])
  var walk = Walk.new(pair, histories, Period { start: 10, end: 100 }), found = List<Phase>()
  while not walk.is_done() { found.push(walk.next(pair, histories)) }

  expect found.map(phase => phase.period.start) == [10, 40, 50, 55, 70, 80]
  expect found.map(phase => phase.parts[0].health) == [:up, :down, :down, :down, :unknown, :unknown]
  expect found.map(phase => phase.parts[1].is_in_maintenance)
    == [false, false, true, true, true, false]
  expect found.all(phase => phase.parts[1].health == :unknown)
}
