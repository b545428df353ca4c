import random
import ./model
import ./plan

test "a need is written as it was read" {
  text = each("db", "db and 2 of (a, b, c)", "(a and b) or (a and c)", "2 of (a and b, c or d, e)")
  described = plan.parse("service s promises 99% needs {text}")[0].criteria.setups.at(0)
  expect formula(described.need, described.parts) == text
}

test "any need is written in words that mean the same" (seed: Int) {
  var rng = random.new(seed)
  rule = model.any_rule(edit rng, 3)
  described = plan.parse("service s promises 99% needs {rule.text()}")[0].criteria.setups.at(0)
  as_read = model.read_rule(formula(described.need, described.parts))
  for working in model.subsets(model.PartName.all) {
    expect as_read.holds(working) == rule.holds(working)
  }
}

const units = [("d", 86_400), ("h", 3600), ("m", 60), ("s", 1)]

test "a duration is written exactly" {
  seconds = each(0, 1, 31) * 86_400 + each(0, 1, 23) * 3600 + each(0, 1, 59) * 60 + each(0, 1, 59)
  text = duration(seconds)
  words = text.words().list()
  var total = 0
  for index, (unit, length) in units.last_items(words.size) {
    total += length * (words[index].strip_suffix(unit)?.to_int() else panic("it's {text}"))
  }

  expect total == seconds
}

test "an availability keeps its trailing zeros" {
  expect available(Availability { percent: 100, places: 3, is_certain: true })
    == "100.000% available"
  expect available(Availability { percent: 0, places: 4, is_certain: true }) == "0.0000% available"
  expect available(Availability { percent: 9.05, places: 6, is_certain: false })
    == "9.050000% available at best"
}
