import ./plan

fn at(stamp: Str) -> Moment { time.parse(stamp) else panic("that's a time") }

// The database fails two minutes before the end of a leap year's February.
fn failing_board() -> Board {
  var board = Board.new(plan.parse("service s promises 99% needs db"), at("2028-02-29T23:59:00Z"))
  board.feed("2028-02-29T23:58:00Z db down\n2999-01-01T00:00:00Z db up\n")
  board.update(board.now)
  board
}

test "an outage over the end of a month is shared between the two" {
  var board = failing_board()
  expect board.accounts[0].day_count() == 29 and board.accounts[0].totals.down == 60
  board.update(at("2028-03-01T00:00:30Z"))
  expect "{board.month}" == "2028-03" and board.accounts[0].totals.down == 30
  board.turn_month(-1)
  expect "{board.month}" == "2028-02" and board.accounts[0].totals.down == 120
}

test "an earlier month stays on show as time passes" {
  var board = failing_board()
  board.turn_month(-1)
  board.update(at("2028-03-01T00:00:30Z"))
  expect "{board.month}" == "2028-01" and board.accounts[0].current == :down
}

test "a month that hasn't begun is never shown" {
  var board = failing_board()
  board.turn_month(1)
  expect "{board.month}" == "2028-02"
  board.turn_month(-1)
  board.update(at("2027-12-31T00:00:00Z"))
  expect "{board.month}" == "2027-12"
}

test "forgotten checks leave the month unknown" {
  var board = failing_board()
  board.forget_checks()
  expect board.accounts[0].totals == account.Totals { unknown: 29 * day_seconds - 60 }
}
