import random
import ./account { Standing }
import ./model { Team, february }
import ./plan
import ./samples { moment }
import ./team_board { board_of, index_of, postmortem_of, stages_of }

// The database fails two minutes before the end of a leap year's February.
fn failing_board() -> Board {
  var board =
    Board.new(plan.parse("service s promises 99% needs db"), moment("2028-02-29T23:59:00Z"))
  board.feed("2028-02-29T23:58:00Z db down\n2999-01-01T00:00:00Z db up\n")
  board.update(board.now)
  board
}

test "an outage over the end of a month is shared between the two months" {
  var board = failing_board()
  expect board.accounts[0].day_count() == 29 and board.accounts[0].totals.down == 60
  board.update(moment("2028-03-01T00:00:30Z"))
  expect "{board.month}" == "2028-03" and board.accounts[0].totals.down == 30
  board.turn_month(-1)
  expect "{board.month}" == "2028-02" and board.accounts[0].totals.down == 120
}

test "an earlier month stays on show as time passes" {
  var board = failing_board()
  board.turn_month(-1)
  board.update(moment("2028-03-01T00:00:30Z"))
  expect "{board.month}" == "2028-01" and board.accounts[0].current == :down
}

test "a month that hasn't begun is never shown" {
  var board = failing_board()
  board.turn_month(1)
  expect "{board.month}" == "2028-02"
  board.turn_month(-1)
  board.update(moment("2027-12-31T00:00:00Z"))
  expect "{board.month}" == "2027-12"
}

test "forgotten checks leave the month unknown" {
  var board = failing_board()
  board.start_over(board.services)
  expect board.accounts[0].totals == account.Totals { unknown: 29 * day_seconds - 60 }
}

test "late checks of two parts that arrive together both count" {
  services = plan.parse("service s promises 99% needs a and b")
  var board = Board.new(services, moment("2028-02-01T00:01:00Z"))
  (early, late) = each(("a", "b"), ("b", "a"))
  board.feed("2028-02-01T00:00:10Z {early} down\n2028-02-01T00:00:40Z {late} down\n")
  board.update(board.now)
  expect board.accounts[0].totals == account.Totals { down: 50, unknown: 10 }
}

fn expect_figures_of(team: Team, board: Board) {
  now = board.now.seconds()
  (start, end) = match "{board.month}" {
    "1970-01" => (0, february)
    "1970-02" => (february, model.march)
    else => (-february, 0)
  }

  expect board.accounts.map(index_of) == team.listed(start, end)
  for shown in board.accounts {
    index = index_of(shown)
    allowance = team.allowance(index, start, end)
    [up, down, planned, unknown] = team.totals(index, start, min(now, end)) else panic("four")
    expect shown.totals == account.Totals { up, down, planned, unknown }
    waived = team.waived(index, start, min(now, end))
    expect shown.doubtful == unknown - waived
    expect shown.current
      == if team.is_in_service(index, now) { team.verdict(index, now) } else { none }
    expect shown.remaining() == allowance - down
    expect (shown.standing() == Standing.broken) == (down > allowance)
    expect (shown.standing() == Standing.kept) == (down + unknown - waived <= allowance)
  }
}

test "any team's figures match the model, however its checks arrive and the clock moves" (
  seed: Int,
) {
  var rng = random.new(seed), team = model.any_team(edit rng)
  var board = Board.new(plan.parse(team.services_file()), Moment.from_seconds(model.last_second))
  for _ in 0..12 {
    // Checks that were fed may still be waiting when the month is turned.
    samples = List.filled_by(rng.below(7), _ => model.any_sample(edit rng))
    text = samples.map(sample => sample.line()).join("")
    cut = rng.between(0, text.size)
    board.feed(text.bytes[..cut])
    board.feed(text.bytes[cut..])
    team.samples.extend(samples)

    match rng.below(12) {
      0 => {
        board.start_over(board.services)
        team.samples.clear()
      }
      1 | 2 => board.turn_month(if board.is_present_month() { -1 } else { 1 })
      3..=6 => board.update(Moment.from_seconds(model.any_second(edit rng)))
      else => board.update(board.now)
    }

    expect_figures_of(team, board)
  }
}

test "a month has all of its days, and begins where the one before it ended" {
  var board =
    Board.new(plan.parse("service s promises 99% needs db"), moment("2101-01-01T00:00:00Z"))
  expect board.accounts[0].month.start == board.now.seconds()
  for year in reverse 1968..2101 {
    leap_days = Int(year % 4 == 0 and year != 2100)
    for days in [31, 28 + leap_days, 31, 30, 31, 30, 31, 31, 30, 31, 30, 31].reversed() {
      end = board.accounts[0].month.start
      board.turn_month(-1)
      expect board.accounts[0].month == Period { start: end - days * 86_400, end }
    }
  }
}

test "an explanation that was kept is the one that a restart would give" (seed: Int) {
  var rng = random.new(seed), team = model.checked_team(seed), board = board_of(team)
  var index = 0, second = model.any_second(edit rng)
  for _ in 0..20 {
    match rng.below(12) {
      0 => {
        board.start_over(board.services)
        team.samples.clear()
      }
      1 => index = 1 - index
      2 => second = model.any_second(edit rng)
      3 => board.turn_month(if board.is_present_month() { -1 } else { 1 })
      4..=6 => board.update(Moment.from_seconds(model.any_second(edit rng)))
      else => {
        sample = model.any_sample(edit rng)
        team.samples.push(sample)
        board.feed(sample.line())

        // A month that's turned to itself takes in the new check too.
        if rng.chance(0.8) { board.update(board.now) } else { board.turn_month(0) }
      }
    }

    position = board.accounts.find_where(shown => index_of(shown) == index) else continue
    spans = board.accounts[position].timeline.spans
    span =
      copy (spans.last_where(it => it.verdict != :up and it.period.start <= second) else continue)
    var fresh = board_of(team)
    if fresh.month != board.month {
      fresh.turn_month(if board.month.month == 1 { -1 } else { -2 })
    }

    expected = postmortem_of(edit fresh, position, span)
    kept = postmortem_of(edit board, position, span)
    expect stages_of(edit board, position, span) == stages_of(edit fresh, position, span)
    expect kept.parts == expected.parts
  }
}

// All that the board says of each second before `end`, in the month on show.
fn past_of(team: Team, months_back: Int, end: Int) -> List<Text> {
  var board = board_of(team), said = List<Text>()
  board.turn_month(-months_back)
  for position, shown in copy board.accounts {
    for span in shown.timeline.spans {
      stages = if span.verdict is :up { [] } else { stages_of(edit board, position, span) }
      for second in max(span.period.start, model.first_second - 1)..min(span.period.end, end) {
        words = stages.last_where(stage => stage.period.start <= second)?.explanation else ""
        said.push("{shown.service.name} {second} {span.verdict.name} {words}")
      }
    }
  }

  said
}

test "adding a change or a retirement alters no earlier second, for any team" (seed: Int) {
  var rng = random.new(seed)
  team = model.checked_team(rng.below(1_000_000_000))
  (index, at) = (rng.below(2), model.any_second(edit rng))
  var edited = copy team
  if team.retirements[index] is none and team.is_in_service(index, at - 1) and rng.chance(0.3) {
    edited.retirements[index] = at
  } else if not team.changes.any(change => change.service == index and change.at == at) {
    edited.changes.push(model.Change { service: index, at, rule: model.any_rule(edit rng, 2) })
  }

  for months_back in 0..2 {
    expect past_of(edited, months_back, at) == past_of(team, months_back, at)
  }
}
