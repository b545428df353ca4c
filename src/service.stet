// A service, its time in service, and the promise that was made for it.
import ./criteria { Criteria }
import ./period { Period }
import ./setups { Setup }

pub type Percent = Decimal(6)
pub type Promise = Percent where 0 <= it <= 100

pub data Service {
  name: Text,
  promise: Promise,
  criteria: Criteria,
  launch: Int? = none,
  retirement: Int? = none,
}

pub fn Service.is_in_service(self, second: Int) -> Bool {
  (@launch else second) <= second and not (@retirement is some(end) and end <= second)
}

// The seconds of the period in which it's in service, past and to come.
pub fn Service.term_in(self, period: Period) -> Period {
  claim result.start <= result.end
  claim every second: Int {
    (result.start <= second < result.end)
      == (period.start <= second < period.end and @is_in_service(second))
  }

  start = max(period.start, @launch else period.start)
  Period { start, end: max(start, min(period.end, @retirement else period.end)) }
}

pub fn Service.serves_in(self, period: Period) -> Bool {
  claim result == any second in period.start..period.end { @is_in_service(second) }

  term = @term_in(period)
  term.start < term.end
}

// Whether they have the same say in how this second is judged.
pub spec fn Service.is_same_at(self, other: Service, second: Int) -> Bool {
  (ours, theirs) = (@criteria, other.criteria)
  @is_in_service(second) == other.is_in_service(second)
    and ours.setups.in_force(second) == theirs.setups.in_force(second)
    and ours.trust == theirs.trust
    and ours.maintenance == theirs.maintenance
    and identical(ours.part_maintenance, theirs.part_maintenance)
}

// Returns false if there's already a change in this second.
pub fn Service.change(edit self, at: Int, take setup: Setup) -> Bool {
  claim every second: Int {
    if second < at { @is_same_at(old self, second) }
  }

  claim result == not (old @criteria.setups).changes_at(at)
  claim if result { @criteria.setups.in_force(at) == old setup }

  @criteria.setups.add(at, setup)
}

pub fn Service.retire(edit self, at: Int) {
  require @retirement is none
  claim every second: Int {
    if second < at { @is_same_at(old self, second) } else { not @is_in_service(second) }
  }

  @retirement = at
}

// The seconds of downtime that the promise permits in a period of this length.
pub fn allowance(promise: Promise, seconds: Size) -> Int {
  // Using all of it keeps the promise, and one second more would break it.
  claim (seconds - result) * 100_000_000 >= seconds * promise.units
  claim (seconds - result - 1) * 100_000_000 < seconds * promise.units

  whole: Percent = 100
  seconds * (whole - promise).units / whole.units
}
