import ./samples { shop }

test "a spare covers one failure, but not two" {
  expect shop().health([:up, :down, :up, :up]) == :up
  expect shop().health([:up, :down, :up, :down]) == :down
  expect shop().health([:down, :up, :up, :up]) == :down
}

test "an unchecked part makes the service unknown only if the answer depends on it" {
  expect shop().health([:up, :unknown, :up, :up]) == :up
  expect shop().health([:down, :unknown, :unknown, :unknown]) == :down
  expect shop().health([:up, :unknown, :down, :up]) == :unknown
  expect shop().health([:unknown, :up, :up, :up]) == :unknown
}

test "the health is what every way of filling in the unknown parts agrees on" {
  shared_part: Need =
    :at_least(1, [:at_least(2, [:part(0), :part(1)]), :at_least(2, [:part(0), :part(2), :part(3)])])
  need = each(shop(), shared_part)
  parts = [each(Health.all), each(Health.all), each(Health.all), each(Health.all)]

  var can_work = false, can_fail = false
  for bits in 0..16 {
    working = List.filled_by(4, i => match parts[i] {
      :up => true
      :down => false
      :unknown => ((bits >> i) & 1) == 1
    })

    if need.is_met(working) { can_work = true } else { can_fail = true }
  }

  expected: Health = if not can_fail { :up } else if not can_work { :down } else { :unknown }
  expect need.health(parts) == expected
}
