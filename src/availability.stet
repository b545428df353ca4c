// The share of a service's time in service so far that wasn't charged.
import ./account { Account }
import ./service { Percent, Promise }

pub type Places = Int where 3 <= it <= 6

pub data Availability {
  percent: Percent,  // rounded down to `places`
  places: Places,
  is_certain: Bool,  // false if unknown time could be hiding charged time
}

// It's none until a second in service has passed.
pub fn reached(shown: Account) -> Availability? {
  counted = shown.totals.seconds()
  if counted == 0 { return none }

  places = places_for(shown.service.promise)
  Availability {
    percent: share(counted - shown.totals.down, counted, places),
    places,
    is_certain: shown.doubtful == 0,
  }
}

// One in the last of these places, in a Percent's units.
table last_place(places: Places) -> Int {
  3    => 1000
  4    => 100
  5    => 10
  else => 1
}

// The fewest that can show the promise exactly.
fn places_for(promise: Promise) -> Places {
  for places in 3..6 {
    if promise.units % last_place(places) == 0 { return places }
  }

  6
}

fn share(part: Size, whole: Size, places: Places) -> Percent {
  units = part * 100_000_000 / whole
  Percent.units(units - units % last_place(places))
}
