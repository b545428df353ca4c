import ./plan

test "a need is written as it was read" {
  text = each("db", "db and 2 of (a, b, c)", "(a and b) or (a and c)", "2 of (a and b, c or d, e)")
  described = plan.parse("service s promises 99% needs {text}")[0]
  expect formula(described.need, described.parts) == text
}
