// Which seconds a batch of new checks could change, so that only those are judged again.
import ./criteria { Criteria }
import ./histories { Histories, has_check }
import ./history { History, Outcome, same_checks_same_health }
import ./period { Period }
import ./phases { state_at, states_at }

// The time of each part's earliest new check, by its name, if it has any.
pub type News = Map<Text, Int>

// Whether this part has a new check at or before this second.
spec fn has_news(news: News, name: Text, second: Int) -> Bool {
  news.get(name) is some(earliest) and earliest <= second
}

// Whether both have the same checks of each part before its news, or altogether if it has none.
pub spec fn agree_before(a: Histories, b: Histories, news: News) -> Bool {
  every name: Text, at: Int, outcome: Outcome {
    has_news(news, name, at) or has_check(a, name, at, outcome) == has_check(b, name, at, outcome)
  }
}

// Whether the new checks could have a say in this second, since one of its parts has one by then.
pub spec fn is_touched(criteria: Criteria, news: News, second: Int) -> Bool {
  any part in criteria.setups.in_force(second).parts { has_news(news, part, second) }
}

// Returns the first second of the period that has to be judged again, or else its end.
pub fn first_touched(criteria: Criteria, news: News, period: Period) -> Int {
  claim every second in period.start..result { not is_touched(criteria, news, second) }

  // A check of a part that it doesn't need then costs it nothing.
  claim result == period.end
    or (period.start <= result < period.end and is_touched(criteria, news, result))

  var start = period.start
  while start < period.end {
    end = criteria.setups.next_change(Period { start, end: period.end })
    earliest = criteria.setups.at(start).parts.filter_map(part => news.get(part)).min() else end
    if earliest < end { return max(earliest, start) }
    start = end
  }

  period.end
}

// A check changes nothing before its own time, or while its part isn't needed.
pub proof fn same_checks_same_states(
  criteria: Criteria,
  a: Histories,
  b: Histories,
  news: News,
  second: Int,
) {
  require agree_before(a, b, news), not is_touched(criteria, news, second)
  claim states_at(criteria, a, second) == states_at(criteria, b, second)

  prove every part in criteria.setups.in_force(second).parts {
    state_at(part, criteria, a, second) == state_at(part, criteria, b, second)
  } by {
    same_checks_same_health(
      a.get(part) else History.new(),
      b.get(part) else History.new(),
      criteria.trust,
      second,
    )
  }
}
