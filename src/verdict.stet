// The central rule: how one second is counted, given what's needed and the state of each part.
import ./need {
  Health, Need, health_is_certain, health_of, is_possible, meets, more_parts_never_hurt,
}

pub data PartState { health: Health, is_in_maintenance: Bool = false }

// How a second is counted. Only `down` is charged to the allowance.
pub type Verdict = up | down | planned | unknown

// Its health if only the failures outside maintenance had happened.
pub fn PartState.unplanned_health(self) -> Health {
  if @is_in_maintenance { :up } else { @health }
}

// Its health if only the maintenance had happened.
fn PartState.planned_health(self) -> Health {
  if @is_in_maintenance { @health } else { :up }
}

pub spec fn verdict_of(need: Need, parts: [PartState]) -> Verdict {
  actual = health_of(need, parts.map(part => part.health))
  planned =
    health_of(need, parts.map(part => if part.is_in_maintenance { part.health } else { Health.up }))
  unplanned =
    health_of(need, parts.map(part => if part.is_in_maintenance { Health.up } else { part.health }))
  match (actual, planned, unplanned) {
    (:up, _, _) => :up
    (:down, :down, :up) => :planned
    (:down, :up, _) | (:down, _, :down) => :down
    else => :unknown
  }
}

pub fn judge(need: Need, parts: [PartState]) -> Verdict {
  claim result == verdict_of(need, parts)

  match need.health(parts.map(part => part.health)) {
    :up => return :up
    :unknown => return :unknown
    :down => {}
  }

  unplanned = need.health(parts.map(part => part.unplanned_health()))
  if unplanned is :down { return :down }
  match need.health(parts.map(part => part.planned_health())) {
    :up => :down  // The maintenance wasn't enough, even if its unchecked parts were down.
    :down if unplanned is :up => :planned
    else => :unknown
  }
}

pub spec fn is_all_up_outside_maintenance(parts: [PartState]) -> Bool {
  every part in parts { part.is_in_maintenance or part.health == :up }
}

// Whether this is unknown time that raises no doubt, since only maintenance could have been wrong.
pub fn is_waived(verdict: Verdict, parts: [PartState]) -> Bool {
  claim result == (verdict == :unknown and is_all_up_outside_maintenance(parts))

  verdict is :unknown and parts.all(part => part.unplanned_health() is :up)
}

// Whether the parts that aren't working, of just those in maintenance or just those outside it, are
// enough to break the service by themselves.
spec fn are_enough(need: Need, parts: [PartState], working: [Bool], in_maintenance: Bool) -> Bool {
  not meets(need, with_only_losses(parts, working, in_maintenance))
}

spec fn with_only_losses(parts: [PartState], working: [Bool], in_maintenance: Bool) -> [Bool] {
  range_list(0, parts.size)
    .map(i => (working.get(i) else false) or parts[i].is_in_maintenance != in_maintenance)
}

// How a second would be counted if it was known that just these parts were working.
pub spec fn verdict_if_working(need: Need, parts: [PartState], working: [Bool]) -> Verdict {
  if meets(need, working) { return :up }
  if are_enough(need, parts, working, true) and not are_enough(need, parts, working, false) {
    :planned
  } else {
    :down
  }
}

// Whatever the unchecked parts were really doing, a verdict other than `unknown` is true.
pub proof fn verdict_is_certain(need: Need, parts: [PartState], working: [Bool]) {
  require is_possible(working, parts.map(part => part.health))
  claim verdict_of(need, parts) == :unknown
    or verdict_of(need, parts) == verdict_if_working(need, parts, working)

  // A verdict comes from three healths, and each is certain.
  health_is_certain(need, parts.map(part => part.health), working)
  health_is_certain(
    need,
    parts.map(part => if part.is_in_maintenance { part.health } else { Health.up }),
    with_only_losses(parts, working, true),
  )
  health_is_certain(
    need,
    parts.map(part => if part.is_in_maintenance { Health.up } else { part.health }),
    with_only_losses(parts, working, false),
  )
}

// Supposes that the unchecked parts in maintenance were all up or all down, and so were the others.
spec fn guess(parts: [PartState], inside: Bool, outside: Bool) -> [Bool] {
  claim is_possible(result, parts.map(part => part.health))

  parts.map(part => match part.health {
    :unknown => if part.is_in_maintenance { inside } else { outside }
    else => part.health == :up
  })
}

// A second is unknown only if the unchecked parts really could change how it's counted. Either they
// decide whether it's up, or they decide whether it's planned. So nothing is unknown while every
// part has a check to go by, since the four guesses are then the same.
pub proof fn unknown_is_undecided(need: Need, parts: [PartState]) {
  require verdict_of(need, parts) == :unknown
  claim verdict_if_working(need, parts, guess(parts, true, true))
      != verdict_if_working(need, parts, guess(parts, false, false))
    or verdict_if_working(need, parts, guess(parts, false, true))
      != verdict_if_working(need, parts, guess(parts, true, false))

  spec healths = parts.map(part => part.health)
  spec planned = parts.map(part => if part.is_in_maintenance { part.health } else { Health.up })
  spec unplanned = parts.map(part => if part.is_in_maintenance { Health.up } else { part.health })
  prove guess(parts, true, true) == healths.map(health => health != :down)
  prove guess(parts, false, false) == healths.map(health => health == :up)
  prove with_only_losses(parts, guess(parts, false, true), true)
    == planned.map(health => health == :up)
  prove with_only_losses(parts, guess(parts, false, true), false)
    == unplanned.map(health => health != :down)
  prove with_only_losses(parts, guess(parts, true, false), true)
    == planned.map(health => health != :down)
  prove with_only_losses(parts, guess(parts, true, false), false)
    == unplanned.map(health => health == :up)
  health_is_certain(need, healths, guess(parts, false, true))
}

// Time that's waived could never have been charged, whatever the unchecked parts were doing.
pub proof fn waived_is_never_down(need: Need, parts: [PartState], working: [Bool]) {
  require verdict_of(need, parts) == :unknown, is_all_up_outside_maintenance(parts)
  require is_possible(working, parts.map(part => part.health))
  claim verdict_if_working(need, parts, working) != :down

  prove with_only_losses(parts, working, true) == working

  more_parts_never_hurt(
    need,
    parts.map(part => part.health).map(health => health != :down),
    with_only_losses(parts, working, false),
  )
}

// Maintenance by itself never costs allowance, if the service works when all of its parts do.
pub proof fn maintenance_alone_is_free(need: Need, parts: [PartState]) {
  require meets(need, parts.map(_ => true))
  require every part in parts { part.is_in_maintenance or part.health != :down }
  claim verdict_of(need, parts) != :down

  spec planned = parts.map(part => if part.is_in_maintenance { part.health } else { Health.up })
  spec unplanned = parts.map(part => if part.is_in_maintenance { Health.up } else { part.health })
  spec best = parts.map(part => part.health).map(health => health != :down)
  prove unplanned.map(health => health != :down) == parts.map(_ => true)
  more_parts_never_hurt(need, planned.map(health => health == :up), best)
}

// Maintenance never excuses an outage that it wasn't enough to cause.
pub proof fn only_maintenance_is_excused(need: Need, parts: [PartState]) {
  require meets(need, parts.map(part => not (part.is_in_maintenance and part.health == :down)))
  claim verdict_of(need, parts) != :planned
}
