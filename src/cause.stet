// Works out which failed parts were enough to take a service down.
//
// A cause is itself a Need, which is met by failed parts and not by working ones. So "db or
// (web1 and web2)" gives every combination that was enough, though a list of them could be huge.
import ./need { Need, meets }
import ./verdict { PartState, Verdict, verdict_of }

// For charged time, a part in maintenance is blamed only if the other failures weren't enough.
pub fn explain(needed: Need, parts: [PartState], verdict: Verdict) -> Need? {
  // Every outage has a cause.
  claim if verdict == verdict_of(needed, parts) and verdict is :down | :planned {
    result is not none
  }

  // The parts that it names had failed, and it gives just the combinations that were enough.
  spec unplanned = parts.map(part => part.health == :down and not part.is_in_maintenance)
  spec suspects = if verdict == :down and not meets(needed, without(unplanned)) {
    unplanned
  } else {
    parts.map(part => part.health == :down)
  }

  claim if result is some(cause) { names_only(cause, suspects) }
  claim every lost: [Bool] {
    if result is some(cause) and is_among(lost, suspects) {
      meets(cause, lost) == not meets(needed, without(lost))
    }
  }

  if verdict is :down
      and blame(needed, parts.map(part => part.unplanned_health() == :down)) is some(cause) {
    return cause
  }

  // Losing all the failed parts leaves the best case, which was still down.
  failed = parts.map(part => part.health == :down)
  prove without(failed) == parts.map(part => part.health).map(health => health != :down)

  blame(needed, failed)
}

// Returns none if the failures weren't enough.
fn blame(needed: Need, failed: [Bool]) -> Need? {
  // Any of the failures meet the cause just when they alone would have taken the service down.
  claim every lost: [Bool] {
    if is_among(lost, failed) {
      (result is some(cause) and meets(cause, lost)) == not meets(needed, without(lost))
    }
  }

  claim if result is some(cause) { names_only(cause, failed) }
  claim if result is some(cause) { meets(cause, failed) }

  match needed {
    :part(index) => if failed[index] { needed } else { none }
    :at_least(count, choices) => {
      var causes = List<Need>()
      for done, choice in choices {
        invariant every lost: [Bool] {
          if is_among(lost, failed) {
            causes.count(cause => meets(cause, lost))
              == done - choices[..done].count(other => meets(other, without(lost)))
          }
        }

        invariant causes.count(cause => meets(cause, failed)) == causes.size

        if blame(choice, failed) is some(cause) { causes.push(cause) }
      }

      spares = choices.size - count
      if causes.size > spares { :at_least(spares + 1, causes) } else { none }
    }
  }
}

spec fn is_among(lost: [Bool], failed: [Bool]) -> Bool {
  lost.size == failed.size and every i in 0..lost.size { failed[i] or not lost[i] }
}

// The parts that still work once these are lost.
spec fn without(lost: [Bool]) -> [Bool] { lost.map(is_lost => not is_lost) }

spec fn names_only(cause: Need, parts: [Bool]) -> Bool {
  match cause {
    :part(index) => parts.get(index) else false
    :at_least(_, choices) => every choice in choices { names_only(choice, parts) }
  }
}
