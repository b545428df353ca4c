import ./model
import ./team_board { board_of, index_of }

test "there are three places, or as many as the promise shows" {
  expect places_for(0) == 3 and places_for(100) == 3
  expect places_for(99.9) == 3 and places_for(99.999) == 3
  expect places_for(99.9999) == 4 and places_for(99.000100) == 4
  expect places_for(99.99999) == 5
  expect places_for(99.999999) == 6 and places_for(0.000001) == 6
}

test "a share is rounded down" {
  expect share(2, 3, 3) == 66.666 and share(2, 3, 4) == 66.6666
  expect share(2, 3, 5) == 66.66666 and share(2, 3, 6) == 66.666666
  expect share(999, 1000, 3) == 99.9
  expect share(0, 1, 3) == 0 and share(1, 1, 3) == 100
}

test "the figure is the model's, in a month that's over and in one that isn't" (seed: Int) {
  team = model.checked_team(seed)
  var board = board_of(team)
  for (start, end) in [(model.february, model.last_second), (0, model.february)] {
    for shown in board.accounts {
      found = reached(shown).map(figure => (figure.percent.units, figure.places, figure.is_certain))
      expected = team.availability(index_of(shown), start, end)
      expect found
        == expected.map(((per_million, is_certain)) => (per_million * 100, 4, is_certain))
    }

    board.turn_month(-1)
  }
}
