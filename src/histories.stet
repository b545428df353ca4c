// The checks of all the parts.
import ./history { History, Outcome }

// Each part's history, by its name. A part that has never been checked needn't have one.
pub type Histories = Map<Text, History>

pub spec fn has_check(histories: Histories, name: Text, at: Int, outcome: Outcome) -> Bool {
  histories.get(name) is some(known) and known.has(at, outcome)
}

pub spec fn is_checked_at(histories: Histories, at: Int) -> Bool {
  any _, known in histories { known.has(at, :passed) or known.has(at, :failed) }
}

// The time of the earliest readable check of any part.
pub fn first_check(histories: Histories) -> Int? {
  claim if result is some(first) { is_checked_at(histories, first) }
  claim every at: Int {
    if is_checked_at(histories, at) { result is some(first) and first <= at }
  }

  histories.filter_map((_, known) => known.first()).min()
}
