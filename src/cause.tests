import ./plan
import ./verdict { judge }
import ./wording

const shop = "db and 2 of (web1, web2, web3)"

fn cause_of(needs: Str, failed: Str, in_maintenance: Str = "") -> Text? {
  described = plan.parse("service s promises 99% needs {needs}")[0].criteria.setups.at(0)
  parts = described.parts.map(part => PartState {
    health: if failed.contains(part) { :down } else { :up },
    is_in_maintenance: in_maintenance.contains(part),
  })

  cause = try explain(described.need, parts, judge(described.need, parts))
  wording.formula(cause, described.parts)
}

test "a failure that a spare covered isn't blamed" {
  expect cause_of(shop, "web1") is none
  expect cause_of(shop, "db web1") == "db"
}

test "a cause gives every combination of failures that was enough" {
  expect cause_of(shop, "web1 web3") == "web1 and web3"
  expect cause_of(shop, "db web1 web3") == "db or (web1 and web3)"
  expect cause_of(shop, "web1 web2 web3") == "2 of (web1, web2, web3)"
}

test "a part that both spares rely on is named once" {
  expect cause_of("(power and east) or (power and west)", "power") == "power"
}

test "maintenance is blamed unless the other failures were enough by themselves" {
  expect cause_of(shop, "db web1", in_maintenance: "db") == "db"
  expect cause_of(shop, "web1 web2", in_maintenance: "web1") == "web1 and web2"
  expect cause_of(shop, "db web1 web2", in_maintenance: "db") == "web1 and web2"
}

test "a part that breaks two of the choices is counted for each" {
  expect cause_of("2 of (power and east, power and west, spare)", "power spare")
    == "2 of (power, power, spare)"
}
