import ./model { PartName, Team }
import ./team_board { board_of, index_of, postmortem_of }

fn model_cell(team: Team, index: Size, part: PartName, second: Int) -> Verdict {
  if team.known(true, second).has(part) { return :up }
  if not team.known(false, second).has(part) { return :unknown }
  if team.in_maintenance(index, second).has(part) { :planned } else { :down }
}

test "an outage has a true strip for each part that it needed, for any team" (seed: Int) {
  team = model.checked_team(seed)
  var board = board_of(team)
  for position, shown in copy board.accounts {
    index = index_of(shown)
    for span in shown.timeline.spans.filter(each_span => each_span.verdict != :up) {
      found = postmortem_of(edit board, position, span)
      seconds = List.filled_by(span.period.seconds(), i => span.period.start + i)
      needed = Set.of(seconds.flat_map(second => team.rule(index, second).parts())).keys()
      expect found.parts.map(part => part.name) == needed.map(part => "{part.name}")
      for at, part in needed {
        for second in seconds {
          cell = Period { start: second, end: second + 1 }
          expect found.parts[at].timeline.has(model_cell(team, index, part, second), cell)
        }
      }
    }
  }
}
