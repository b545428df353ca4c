import ./december { failing, in_december, month_end, month_start }
import ./phases { states_in }
import ./samples
import ./screen { down, explanation_rows, has_row }

const shop = "service shop promises 99.9% needs db and 2 of (web1, web2, web3)\n"
const first_minute = "from 1970-01-01T00:00:00Z to 1970-01-01T01:01:00+01:00"

fn refusal(text: Str) -> Text {
  _ = parse(text) catch e { return e.text() }
  "accepted"
}

fn need_refusal(needs: Str) -> Text { refusal("service s promises 99% needs {needs}") }

test "a service is read with its promise, its parts and its need" {
  expect parse("\u{feff}# Ours\r\n\n{shop}") == [
    Service {
      name: "shop",
      promise: 99.9,
      criteria: Criteria {
        setups: Setups.new(Setup { need: samples.shop(), parts: ["db", "web1", "web2", "web3"] }),
        trust: 300,
      },
    },
  ]
}

test "a part that's named twice is one part" {
  expect parse(
    "service s promises 99% needs (a and b) or (a and c)  # a is shared"
  )[0].criteria.setups.at(0).need
    == :at_least(1, [:at_least(2, [:part(0), :part(1)]), :at_least(2, [:part(0), :part(2)])])
}

test "a name after `needs` is a part, even if a service has the same name" {
  var shown = in_december("db", ["service site promises 99.9% needs shop"], [])
  wall = shown.text()
  expect has_row(wall, ["shop  ●", "99.9% kept"]) and wall.contains(" · 100.000% available\n")
  site = shown.after("{down}u")
  expect has_row(site, ["site  ●", "99.9% in doubt"]) and site.contains("unknown 31d 00h 00m 00s")
  expect explanation_rows(site)[1] == "No usable check: shop"
}

test "the same parts in another order are another choice" {
  var shown = in_december("2 of (a and b, b and a, c)", [], [failing("c", month_start, month_end)])
  expect shown.text().contains("down 0s · planned 0s · unknown 0s · 100.000% available\n")
}

test "trust applies to every service, wherever it's written" {
  expect parse("{shop}trust checks for 1m30s")[0].criteria.trust == 90
}

// For each part that's needed at this second.
fn in_maintenance(described: Service, second: Int) -> List<Bool> {
  states_in(described.criteria, Map(), second).map(part => part.is_in_maintenance)
}

test "a part's maintenance reaches each service that uses it, and a service's reaches no other" {
  both = "{shop}service admin promises 99% needs db"
  of_part = parse("maintenance of part db {first_minute}\n{both}")
  expect in_maintenance(of_part[0], 0) == [true, false, false, false]
  expect of_part[1].criteria.windows_of("db") == [Period { start: 0, end: 60 }]

  of_service = parse("maintenance of service shop {first_minute}\n{both}")
  expect in_maintenance(of_service[0], 0) == [true, true, true, true]
  expect in_maintenance(of_service[1], 0) == [false]
}

test "a need that's unclear or impossible is refused" {
  expect need_refusal("a and b or c") == "line 1: use parentheses to mix `and` with `or`"
  expect need_refusal("{each("0", "3", "two")} of (a, b)")
    == "line 1: expected a number from 1 to 2 before `of`"
  expect need_refusal("2 of (a, b, a)") == "line 1: the same choice is listed twice"
  expect need_refusal(each("", "a and", "1 of ()")) == "line 1: expected a name"
  expect need_refusal("a b") == "line 1: didn't expect b"
  expect need_refusal("(".repeat(100_000)) == "line 1: the parentheses are nested too deeply"
}

test "a promise is a percentage" {
  expect refusal("service s promises {each("100.1%", "-1%", "0.999", "99.9999999%")} needs a")
    == "line 1: expected a promise from 0% to 100%, with at most six decimal places"
}

test "a file with no service, or with a bad or repeated statement, is refused with its reason" {
  expect refusal("# nothing") == "it describes no service"
  expect refusal("{shop}{shop}") == "line 2: there's already a service named shop"
  expect refusal("{shop}servise")
    == "line 2: expected service, change, launch, retire, maintenance or trust"
  expect refusal("trust checks for 1m\ntrust checks for 2m") == "line 2: trust is set twice"
  expect refusal("trust checks for {each("0s", "1.5s", "-1m", "long")}").contains("whole seconds")
  expect refusal("{shop}maintenance of part shop {first_minute}")
    == "line 2: there's no part named shop"
  expect refusal("{shop}maintenance of part db from 2027-01-03T02:00:00Z to 2027-01-03T02:00:00Z")
    == "line 2: maintenance has to end after it starts"
  expect refusal("{shop}maintenance of db {first_minute}") == "line 2: expected `part` or `service`"
  expect refusal("{shop}maintenance of part db from 2027-01-03T02:00:00 to 2027-01-03T03:00:00Z")
    == "line 2: expected a time such as 2027-01-03T02:00:00Z"
}

test "each second has the needs of the latest change at or before it, wherever they're written" {
  early = "change shop at 1970-01-01T00:00:10.9Z needs b and a\n"
  late = "change shop at 1970-01-01T01:00:20+01:00 needs c\n"
  setups = parse(
    each("{shop}{early}{late}", "{late}{shop}{early}", "{late}{early}{shop}")
  )[0].criteria.setups
  expect [9, 10, 19, 20, 99].map(second => setups.at(second).parts.join(" "))
    == ["db web1 web2 web3", "b a", "b a", "c", "c"]
}

test "maintenance may be given for a part that only a change names" {
  changed = parse(
    "maintenance of part db2 {first_minute}\n{shop}change shop at 1970-01-01T00:00:30Z needs db2"
  )
  expect in_maintenance(changed[0], 29) == [false, false, false, false]
  expect in_maintenance(changed[0], 30) == [true]
}

test "a change that can't be applied is refused, with its line" {
  change = "change shop at 2026-12-15T00:00:00Z needs db2\n"
  same_second = each("2026-12-15T01:00:00+01:00", "2026-12-15T00:00:00.5Z")
  expect refusal("{change}{shop}change shop at {same_second} needs db2")
    == "line 3: shop already has a change in that second"
  expect refusal("{shop}{change.replace("shop", "db")}") == "line 2: there's no service named db"
  expect refusal("{shop}change shop needs db2") == "line 2: expected `at`"
  expect refusal("{shop}change shop at 2026-12-15T00:00:00Z") == "line 2: expected `needs`"

  // Another service may change in the same second.
  expect refusal("{shop}{change}".replace("shop", "admin") + "{shop}{change}") == "accepted"
}

test "a launch or a retirement that can't be applied is refused, with its line" {
  launch = "launch shop at 2026-12-10T00:00:00Z\n"
  retire = "retire shop at 2026-12-10T00:00:01Z\n"
  expect refusal("{retire}{shop}{launch}") == "accepted"
  expect refusal("{launch}{shop}{launch}") == "line 3: shop is launched twice"
  expect refusal("{retire}{shop}{retire}") == "line 3: shop is retired twice"
  expect refusal(shop + each(launch, retire).replace("shop", "shpo"))
    == "line 2: there's no service named shpo"

  early = "retire shop at {each("2026-12-10T01:00:00.9+01:00", "2026-12-09T00:00:00Z")}\n"
  expect refusal("{shop}{launch}{early}") == "line 3: shop has to be retired after it's launched"
  expect refusal("{shop}{early}{launch}") == "line 2: shop has to be retired after it's launched"
}

test "no text makes the parser panic" (text: Text) { expect not need_refusal(text).is_empty() }
