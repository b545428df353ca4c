import ./checks { CheckLog }
import ./plan
import ./samples { stamp }

type Second = Int where 0 <= it <= 24
type PartName = db | a | b | c
data Sample { at: Second, part: PartName, is_up: Bool }
type Step = check(Sample) | check_all(Second, [Bool; 4]) | set_clock(Second)

// A "month" of 20 seconds, of which 2 may be down.
const short_month = Period { start: 2, end: 22 }

fn shop() -> Service {
  plan.parse("""
    trust checks for 6s
    service shop promises 90% needs db and 2 of (a, b, c)
    maintenance of part a from {stamp(4)} to {stamp(9)}
    maintenance of service shop from {stamp(8)} to {stamp(11)}
    """)[0]
}

// The model looks at one second by itself, and tries all that the unchecked parts might have done.
fn possible_states(samples: [Sample], part: PartName, second: Int) -> List<Bool> {
  fresh = samples.filter(sample => sample.part == part and second - 6 < sample.at <= second)
  latest = fresh.filter(sample => fresh.all(other => other.at <= sample.at))
  if latest.is_empty() { [true, false] } else { Set.of(latest.map(sample => sample.is_up)).keys() }
}

fn model_verdict_if(db: Bool, a: Bool, b: Bool, c: Bool, second: Int) -> Verdict {
  if db and Int(a) + Int(b) + Int(c) >= 2 { return :up }

  // The maintenance of a is never enough by itself, so only the service's own window is planned.
  if 8 <= second < 11 { :planned } else { :down }
}

fn model_verdict(samples: [Sample], second: Int) -> Verdict {
  var possible = List<Verdict>()
  for db in possible_states(samples, :db, second) {
    for a in possible_states(samples, :a, second) {
      for b in possible_states(samples, :b, second) {
        for c in possible_states(samples, :c, second) {
          possible.push_unique(model_verdict_if(db, a, b, c, second))
        }
      }
    }
  }

  if possible is [only] { only } else { :unknown }
}

fn record(edit log: CheckLog, samples: [Sample]) {
  for sample in samples {
    log.feed("{stamp(sample.at)} {sample.part.name} {if sample.is_up { "up" } else { "down" }}\n")
  }
}

test "the figures match the model, as checks arrive in any order and the clock jumps" (
  steps: List<Step>,
) {
  var log = CheckLog.new([shop()]), account = Account.new(shop(), short_month)
  var samples = List<Sample>(), now = 20
  for step in steps {
    added: List<Sample> = match step {
      :check(sample) => [sample]
      :check_all(at, states) =>
        PartName.all.map(part => Sample { at, part, is_up: states[Int(part)] })
      :set_clock(_) => []
    }

    if step is :set_clock(second) { now = second }
    record(edit log, added)
    samples.extend(added)
    news = log.settle()
    account.update(log.histories, news, now)

    verdicts = List.filled_by(now.clamp(2, 22) - 2, i => model_verdict(samples, 2 + i))
    expect account.current == model_verdict(samples, now)
    expect account.totals == Totals {
      up: verdicts.count(verdict => verdict == :up),
      down: verdicts.count(verdict => verdict == :down),
      planned: verdicts.count(verdict => verdict == :planned),
      unknown: verdicts.count(verdict => verdict == :unknown),
    }
  }
}

test "the promise is broken by the first second past the allowance" {
  (now, remaining, standing) =
    each((3, 1, Standing.kept), (4, 0, Standing.kept), (5, -1, Standing.broken))
  var log = CheckLog.new([shop()]), account = Account.new(shop(), short_month)
  record(edit log, [Sample { at: 1, part: :db, is_up: false }])
  news = log.settle()
  account.update(log.histories, news, now)
  expect account.remaining() == remaining and account.standing() == standing
}

test "unknown time costs nothing, but enough of it puts the promise in doubt" {
  (now, standing) = each((4, Standing.kept), (5, Standing.in_doubt))
  var account = Account.new(shop(), short_month)
  account.update(Map(), Map(), now)
  expect account.remaining() == 2 and account.standing() == standing
}

test "unchecked time in the service's own window raises no doubt, but the next second does" {
  (now, standing) =
    each((11, Standing.kept), (12, Standing.kept), (13, Standing.kept), (14, Standing.in_doubt))
  var log = CheckLog.new([shop()]), account = Account.new(shop(), short_month)
  record(edit log, PartName.all.map(part => Sample { at: 2, part, is_up: true }))
  news = log.settle()
  account.update(log.histories, news, now)
  expect account.totals.unknown == now - 8 and account.standing() == standing
}
