// What a service needs, and how that changes over time.
import ./need { Need }
import ./period { Period }

// The parts are in the order that the need first names them, and it knows them by position.
pub data Setup { need: Need, parts: List<Text> }

data Change { at: Int, setup: Setup }

pub type Setups { original: Setup, changes: List<Change> = [] }
  claim every i, change in @changes {
    every j in 0..i { @changes[j].at < change.at }
  }

pub fn Setups.new(take original: Setup) -> Setups {
  claim every second: Int {
    result.in_force(second) == old original and not result.changes_at(second)
  }

  Setups { original }
}

pub spec fn Setups.changes_at(self, second: Int) -> Bool {
  any change in @changes { change.at == second }
}

// That of the latest change at or before this second, or else the original.
pub spec fn Setups.in_force(self, second: Int) -> Setup {
  latest = @changes.find_last_where(change => change.at <= second) else return @original
  @changes[latest].setup
}

pub fn Setups.at(self, second: Int) -> read Setup {
  claim result == @in_force(second)

  count = @count_through(second)
  if count == 0 { @original } else { @changes[count - 1].setup }
}

// The changes may be added in any order. Returns false if there's already one in this second.
pub fn Setups.add(edit self, at: Int, take setup: Setup) -> Bool {
  claim result == not (old self).changes_at(at)
  claim every second: Int {
    @changes_at(second) == ((old self).changes_at(second) or second == at)
  }

  // It's in force from its own second until the next change, and no other second is touched.
  claim every second: Int {
    @in_force(second)
      == if result
          and at <= second
          and not any later in at..=second { (old self).changes_at(later) } {
            old setup
          } else {
            (old self).in_force(second)
          }
  }

  count = @count_through(at)
  if count > 0 and @changes[count - 1].at == at { return false }
  spec before = self
  @changes.insert(count, Change { at, setup })

  // The change after it, if there is one, is where it stops being in force.
  prove if count < before.changes.size { before.changes_at(before.changes[count].at) }
  true
}

// Returns the time of the first change after `rest` starts, or its end if that's sooner.
pub fn Setups.next_change(self, rest: Period) -> Int {
  proved require rest.start < rest.end
  claim rest.start < result <= rest.end
  claim every second in rest.start..result { @in_force(second) == @in_force(rest.start) }

  next = @changes.get(@count_through(rest.start)) else return rest.end
  min(next.at, rest.end)
}

// They cover just the seconds from `start` to `end`, and each has one setup all through.
spec fn Setups.are_eras_of(self, eras: [Period], start: Int, end: Int) -> Bool {
  (every era in eras {
    start <= era.start < era.end <= end
      and every second in era.start..era.end { @in_force(second) == @in_force(era.start) }
  })
    and every second in start..end {
      any era in eras { era.start <= second < era.end }
    }
}

// Cuts a period at each change in it.
pub fn Setups.eras(self, period: Period) -> List<Period> {
  claim @are_eras_of(result, period.start, period.end)

  var eras = List<Period>(), start = period.start
  while start < period.end {
    end = @next_change(Period { start, end: period.end })
    eras.push(Period { start, end })
    start = end
  }

  eras
}

// Each part that's needed at some time in the period, in the order that they're first needed.
pub fn Setups.parts_during(self, period: Period) -> List<Text> {
  claim every part: Text {
    result.has(part) == any second in period.start..period.end { @in_force(second).parts.has(part) }
  }

  var parts = Set<Text>()
  eras = @eras(period)
  for done, era in eras {
    invariant every part: Text {
      parts.has(part) == any i in 0..done { @in_force(eras[i].start).parts.has(part) }
    }

    parts.extend(@at(era.start).parts)
  }

  parts.keys()
}

// Each part that's ever needed.
pub fn Setups.all_parts(self) -> Set<Text> {
  var parts = Set.of(@original.parts)
  for change in @changes { parts.extend(change.setup.parts) }
  parts
}

fn Setups.count_through(self, second: Int) -> Size {
  claim result <= @changes.size
    and every i, change in @changes { (i < result) == (change.at <= second) }

  @changes.partition_point(change => change.at <= second)
}
