import ./model { PartName, Team }
import ./team_board { board_of, index_of, stages_of }

fn listed(parts: [PartName]) -> Text { parts.map(part => part.name).join(", ") }

// Takes the words at face value, and tries them on every combination of the failures.
fn expect_true_words(explanation: Str, team: Team, index: Size, second: Int) {
  rule = team.rule(index, second)
  (up, down) = (team.known(true, second), team.known(false, second))
  verdict = team.verdict(index, second)
  if verdict is :unknown {
    unchecked = rule.parts().filter(part => not up.has(part) and not down.has(part))
    var expected: List<Text> = ["No usable check: {listed(unchecked)}"]
    if team.is_waived(index, second) {
      expected.push("In maintenance, so not held against the promise")
    }

    expect not unchecked.is_empty() and explanation == expected.join("\n")
    return
  }

  planned = team.in_maintenance(index, second)
  excused = rule.parts().filter(part => down.has(part) and planned.has(part))
  (first_line, rest) = explanation.cut('\n')
  if excused.is_empty() {
    expect rest is none
  } else {
    expect rest == "Down for maintenance: {listed(excused)}"
  }

  words = first_line.strip_prefix("Enough to cause it: ") else panic("it says {first_line}")
  blamed = model.read_rule(words)
  unplanned = down.filter(part => not planned.has(part))
  suspects = if rule.is_broken_by(unplanned) { unplanned } else { down }
  expect blamed.parts().all(part => suspects.has(part)) and blamed.holds(suspects)
  for lost in model.subsets(suspects) { expect blamed.holds(lost) == rule.is_broken_by(lost) }
}

test "each stage's words are true of every second in it, for any team" (seed: Int) {
  team = model.checked_team(seed)
  var board = board_of(team)
  for position, shown in copy board.accounts {
    index = index_of(shown)
    for span in shown.timeline.spans.filter(each_span => each_span.verdict != :up) {
      stages = stages_of(edit board, position, span)
      expect stages.flat_map(stage => seconds_of(stage.period)) == seconds_of(span.period)
      for at, stage in stages {
        expect at == 0 or stages[at - 1].explanation != stage.explanation
        for second in seconds_of(stage.period) {
          expect_true_words(stage.explanation, team, index, second)
        }
      }
    }
  }
}

fn seconds_of(period: Period) -> List<Int> {
  List.filled_by(period.seconds(), i => period.start + i)
}
