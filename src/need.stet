// What a service needs of its parts, and whether they're meeting that need.

pub type Health = up | down | unknown

// A part is known by its position among its service's parts. "a and b" is at least two of the two,
// and "a or b" is at least one.
pub type Need = part(Size) | at_least(Int, List<Need>)

pub spec fn meets(need: Need, working: [Bool]) -> Bool {
  match need {
    :part(index) => working.get(index) else false
    :at_least(count, choices) => choices.count(choice => meets(choice, working)) >= count
  }
}

pub fn Need.is_met(self, working: [Bool]) -> Bool {
  claim result == meets(self, working)

  match self {
    :part(index) => working[index]
    :at_least(count, choices) => choices.count(choice => choice.is_met(working)) >= count
  }
}

// `working` is one way that things might really have been, given what's known of the parts.
pub spec fn is_possible(working: [Bool], parts: [Health]) -> Bool {
  working.size == parts.size
    and every i in 0..parts.size { parts[i] == :unknown or working[i] == (parts[i] == :up) }
}

// One more working part never hurts, so it's enough to try the worst case and the best.
pub spec fn health_of(need: Need, parts: [Health]) -> Health {
  if meets(need, parts.map(health => health == :up)) { return :up }
  if meets(need, parts.map(health => health != :down)) { :unknown } else { :down }
}

pub fn Need.health(self, parts: [Health]) -> Health {
  claim result == health_of(self, parts)

  if @is_met(parts.map(health => health == :up)) { return :up }
  if @is_met(parts.map(health => health != :down)) { :unknown } else { :down }
}

// "Up" and "down" are never guesses: they're right whatever the unchecked parts were doing.
pub proof fn health_is_certain(need: Need, parts: [Health], working: [Bool]) {
  require is_possible(working, parts)
  claim if health_of(need, parts) == :up { meets(need, working) }
  claim if health_of(need, parts) == :down { not meets(need, working) }

  more_parts_never_hurt(need, parts.map(health => health == :up), working)

  // What really worked is no less than the worst case, and no more than the best.
  more_parts_never_hurt(need, working, parts.map(health => health != :down))
}

pub proof fn more_parts_never_hurt(need: Need, fewer: [Bool], more: [Bool]) {
  require fewer.size == more.size,
    every i in 0..fewer.size {
      if fewer[i] { more[i] }
    }

  claim if meets(need, fewer) { meets(need, more) }

  if need is :at_least(_, choices) {
    prove every choice in choices {
      if meets(choice, fewer) { meets(choice, more) }
    } by {
      more_parts_never_hurt(choice, fewer, more)
    }
  }
}
