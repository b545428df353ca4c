// Runs the real board on a made-up team's files, for the tests that compare it with the model.
import ./account { Account }
import ./board { Board }
import ./model { Team, last_second }
import ./plan
import ./postmortem { Postmortem }
import ./stages { Stage }
import ./timeline { Span }

// It has read all of the team's checks, and its time is `last_second`.
pub fn board_of(team: Team) -> Board {
  var board = Board.new(plan.parse(team.services_file()), Moment.from_seconds(last_second))
  for sample in team.samples { board.feed(sample.line()) }
  board.update(board.now)
  board
}

// What the board has to say about one of its spans.
pub fn postmortem_of(edit board: Board, index: Size, span: Span) -> Postmortem {
  board.examine(index, span, (found, _) => copy found)
}

pub fn stages_of(edit board: Board, index: Size, span: Span) -> List<Stage> {
  board.examine(index, span, (found, histories) => {
    List.filled_by(
      found.stages.periods.size,
      at => found.stages.stage(at, found.criteria, histories),
    )
  })
}

// Which of the team's services this is, going by its name.
pub fn index_of(shown: Account) -> Size {
  shown.service.name[1..].to_int() else panic("it's {shown.service.name}")
}
