import ./samples { shop }

const working = PartState { health: :up }
const failed = PartState { health: :down }
const unchecked = PartState { health: :unknown }
const switched_off = PartState { health: :down, is_in_maintenance: true }
const paused = PartState { health: :unknown, is_in_maintenance: true }

test "downtime that maintenance explains is planned" {
  expect judge(shop(), [switched_off, working, working, working]) == :planned
  expect judge(shop(), [switched_off, working, failed, working]) == :planned
  expect judge(shop(), [working, switched_off, switched_off, failed]) == :planned
}

test "a failure while the spare is in maintenance is charged" {
  expect judge(shop(), [working, switched_off, failed, each(working, unchecked)]) == :down
}

test "maintenance doesn't excuse failures that were enough without it" {
  expect judge(shop(), [failed, switched_off, working, working]) == :down
  expect judge(shop(), [switched_off, failed, failed, working]) == :down
}

test "a service that keeps working through maintenance is up" {
  expect judge(shop(), [working, switched_off, working, working]) == :up
}

test "a second is unknown if unchecked parts would decide between planned and charged" {
  expect judge(shop(), [switched_off, failed, unchecked, working]) == :unknown
  expect judge(shop(), [paused, switched_off, failed, working]) == :unknown
}
