// A service, the promise that was made for it, and the rule for what counts against that promise.
import ./need { Health, Need, health_is_certain, health_of, is_possible, meets }

pub type Percent = Decimal(6)
pub type Promise = Percent where 0 <= it <= 100

// The seconds from `start` up to, but not including, `end`.
pub data Period { start: Int, end: Int }

// Maintenance of a whole service is recorded on each of that service's own Parts.
pub data Part { name: Text, maintenance: List<Period> = [] }

pub data Service {
  name: Text,
  promise: Promise,
  need: Need,
  parts: List<Part>,
  trust: Int,  // how many seconds a check is believed for
}

pub data PartState { health: Health, is_in_maintenance: Bool = false }

// How a second is counted. Only `down` is charged to the allowance.
pub type Verdict = up | down | planned | unknown

pub fn Period.seconds(self) -> Int { @end - @start }

// The seconds of downtime that the promise permits in a period of this length.
pub fn allowance(promise: Promise, seconds: Size) -> Int {
  // Using all of it keeps the promise, and one second more would break it.
  claim (seconds - result) * 100_000_000 >= seconds * promise.units
  claim (seconds - result - 1) * 100_000_000 < seconds * promise.units

  whole: Percent = 100
  seconds * (whole - promise).units / whole.units
}

// The health that's held against the service.
pub fn PartState.unplanned_health(self) -> Health {
  if @is_in_maintenance { :up } else { @health }
}

pub spec fn verdict_of(need: Need, parts: [PartState]) -> Verdict {
  actual = health_of(need, parts.map(part => part.health))
  unplanned =
    health_of(need, parts.map(part => if part.is_in_maintenance { Health.up } else { part.health }))
  match (actual, unplanned) {
    (:up, _) => :up
    (:down, :down) => :down
    (:down, :up) => :planned
    else => :unknown
  }
}

pub fn judge(need: Need, parts: [PartState]) -> Verdict {
  claim result == verdict_of(need, parts)

  match need.health(parts.map(part => part.health)) {
    :up => :up
    :unknown => :unknown
    :down => match need.health(parts.map(part => part.unplanned_health())) {
      :up => :planned
      :down => :down
      :unknown => :unknown
    }
  }
}

// Whatever the unchecked parts were really doing, a verdict other than `unknown` is true.
// `repaired` is how things would have been without the maintenance.
pub proof fn verdict_is_certain(need: Need, parts: [PartState], working: [Bool], repaired: [Bool]) {
  require is_possible(working, parts.map(part => part.health)), repaired.size == parts.size
  require every i in 0..parts.size { repaired[i] == (working[i] or parts[i].is_in_maintenance) }
  claim if verdict_of(need, parts) == :up { meets(need, working) }
  claim if verdict_of(need, parts) == :down {
    not meets(need, working) and not meets(need, repaired)
  }

  claim if verdict_of(need, parts) == :planned {
    not meets(need, working) and meets(need, repaired)
  }

  // A verdict comes from two healths, with and without the maintenance, and each is certain.
  health_is_certain(need, parts.map(part => part.health), working)
  health_is_certain(
    need,
    parts.map(part => if part.is_in_maintenance { Health.up } else { part.health }),
    repaired,
  )
}

// How a second would be counted if it was known that just these parts were working.
spec fn outcome(need: Need, parts: [PartState], working: [Bool]) -> Verdict {
  if meets(need, working) { return :up }
  repaired =
    range_list(0, parts.size).map(i => (working.get(i) else false) or parts[i].is_in_maintenance)
  if meets(need, repaired) { :planned } else { :down }
}

// A second is unknown only if the unchecked parts really could change how it's counted: they might
// all have been down, or all up, and those would be counted differently.
pub proof fn unknown_is_undecided(need: Need, parts: [PartState]) {
  require verdict_of(need, parts) == :unknown

  spec healths = parts.map(part => part.health)
  spec all_down = healths.map(health => health == :up)
  spec all_up = healths.map(health => health != :down)
  claim is_possible(all_down, healths) and is_possible(all_up, healths)
  claim outcome(need, parts, all_down) != outcome(need, parts, all_up)
}

// Nothing is called unknown while every part has a check to go by.
pub proof fn checked_parts_decide(need: Need, parts: [PartState]) {
  require every part in parts { part.health != :unknown }
  claim verdict_of(need, parts) != :unknown
}
