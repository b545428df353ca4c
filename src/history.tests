type Early = Int where 0 <= it < 30
type ShortTrust = Int where 1 <= it <= 8

fn history_of(checks: [(Int, Outcome)]) -> History {
  var history = History.new()
  history.add(checks.map(((at, outcome)) => Check { at, outcome }))
  history
}

test "a check is believed until it's too old, or another says otherwise" {
  history = history_of([(100, :passed), (160, :passed), (200, :failed)])
  expect history.reading(60, 0, 999) == Reading { health: :unknown, until: 100 }
  expect history.reading(60, 100, 999) == Reading { health: :up, until: 200 }
  expect history.reading(60, 200, 999) == Reading { health: :down, until: 260 }
  expect history.reading(60, 260, 999) == Reading { health: :unknown, until: 999 }
}

test "checks that disagree in the same second decide nothing" {
  history = history_of([(0, :passed), (10, :passed), (10, :failed), (20, :passed)])
  expect history.reading(60, 10, 999) == Reading { health: :unknown, until: 20 }
}

test "each second goes by the latest checks, however they were batched" (
  batches: List<List<(Early, Outcome)>>,
  trust: ShortTrust,
) {
  var history = History.new(), all = List<Check>()
  for batch in batches {
    checks = batch.map(((at, outcome)) => Check { at, outcome })
    history.add(checks)
    all.extend(checks)
  }

  for second in 0..40 {
    fresh = all.filter(check => second - trust < check.at <= second)
    latest = fresh.filter(check => fresh.all(other => other.at <= check.at))
    expected: Health = match (
      latest.any(check => check.outcome is :passed),
      latest.any(check => check.outcome is :failed),
      latest.any(check => check.outcome is :unreadable),
    ) {
      (true, false, false) => :up
      (false, true, false) => :down
      else => :unknown
    }

    expect history.reading(trust, second, 40).health == expected
  }
}
