// The share of a service's time in service so far that wasn't charged.
import ./account { Account }
import ./histories { Histories }
import ./service { Percent, Promise }
import ./timeline { totals_add_up }

pub type Places = Int where 3 <= it <= 6

pub data Availability {
  percent: Percent,  // rounded down to `places`
  places: Places,
  is_certain: Bool,  // false if unknown time could be hiding charged time
}

// It's none until a second in service has passed.
pub fn reached(shown: Account) -> Availability? {
  spec uncharged = shown.totals.up + shown.totals.planned + shown.totals.unknown
  spec so_far = uncharged + shown.totals.down

  claim (result is none) == (so_far == 0)
  claim if result is some(figure) {
    figure.places == places_for(shown.service.promise)
      and is_rounded_share(figure.percent, figure.places, uncharged, so_far)
      and figure.is_certain == (shown.doubtful == 0)
  }

  // Any charged time keeps it below 100%, and nothing else does.
  claim if result is some(figure) { (figure.percent < 100) == (shown.totals.down > 0) }

  counted = shown.totals.seconds()
  if counted == 0 { return none }

  places = places_for(shown.service.promise)
  Availability {
    percent: share(counted - shown.totals.down, counted, places),
    places,
    is_certain: shown.doubtful == 0,
  }
}

// One in the last of these places, in a Percent's units.
table last_place(places: Places) -> Int {
  3    => 1000
  4    => 100
  5    => 10
  else => 1
}

claim every places: Places { last_place(places) * 10.pow(places) == 1_000_000 }

// The fewest that can show the promise exactly.
fn places_for(promise: Promise) -> Places {
  claim promise.units % last_place(result) == 0
  claim every fewer in 3..result { promise.units % last_place(fewer) != 0 }

  for places in 3..6 {
    if promise.units % last_place(places) == 0 { return places }
  }

  6
}

// Whether it's the greatest percentage with these places that doesn't exceed the share.
spec fn is_rounded_share(percent: Percent, places: Places, part: Int, whole: Int) -> Bool {
  step = last_place(places)
  percent.units % step == 0
    and percent.units * whole <= part * 100_000_000 < (percent.units + step) * whole
}

fn share(part: Size, whole: Size, places: Places) -> Percent {
  claim is_rounded_share(result, places, part, whole)

  units = part * 100_000_000 / whole
  Percent.units(units - units % last_place(places))
}

// A broken promise's figure never reaches what was promised. Once the month is over, any other
// does.
pub proof fn figure_agrees_with_standing(shown: Account, histories: Histories, now: Int) {
  require shown.is_true_of(histories, now)

  // By the claim on `standing`, down time that it can't afford is just what "broken" means.
  claim if reached(shown) is some(figure) {
    if not shown.can_afford(shown.totals.down) {
      figure.percent < shown.service.promise
    } else if now >= shown.month.end {
      figure.percent >= shown.service.promise
    }
  }

  totals_add_up(shown.service.criteria, histories, shown.term.start, shown.timeline.end)
  if reached(shown) is some(figure) {
    so_far = shown.timeline.end - shown.term.start
    length = shown.term.end - shown.term.start
    rounding_keeps_the_side(figure, shown.service.promise, shown.totals.down, so_far, length)
  }
}

// Rounding to places that can show the promise never carries a share across it.
proof fn rounding_keeps_the_side(
  figure: Availability,
  promise: Promise,
  lost: Int,
  so_far: Int,
  length: Int,
) {
  spec is_affordable = (length - lost) * 100_000_000 >= length * promise.units

  require is_rounded_share(figure.percent, figure.places, so_far - lost, so_far)
  require promise.units % last_place(figure.places) == 0, 0 < so_far <= length

  claim if figure.percent >= promise { is_affordable }
  claim if is_affordable and so_far == length { figure.percent >= promise }
}
