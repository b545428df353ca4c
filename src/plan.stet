// Reads the file that describes the services, what happens to them and their planned maintenance.
import scan { Scanner }
import time
import ./criteria { Criteria }
import ./need { Need }
import ./period { Period }
import ./service { Percent, Promise, Service }
import ./setups { Setup, Setups }

const default_trust = 5m

const word_bytes =
  ascii_set_where(c => c is 'a'..='z' | 'A'..='Z' | '0'..='9' | '-' | '_' | '.' | ':' | '/' | '+')

pub data PlanError { line: Int?, message: Text }

pub PlanError is Shown {
  fn text(self) -> Text {
    if @line is some(number) { "line {number}: {@message}" } else { @message }
  }
}

type Statement = trust(Int) | service(Service) | maintenance(Maintenance) | event(Subject, Event)
type Scope = part | service
data Maintenance { scope: Scope, name: Text, window: Period }
data Subject { service: Text, at: Int }
type Event = change(Setup) | launch | retirement

// The statements may be in any order.
pub fn parse(text: Str) -> List<Service> {
  var services = List<Service>(), windows = List<(Int, Maintenance)>()
  var events = List<(Int, Subject, Event)>(), trust: Int? = none
  for index, whole_line in text.trim_prefix("\u{feff}").lines() {
    line = index + 1
    (content, _) = whole_line.cut('#')
    if content.is_blank() { continue }
    statement = parse_statement(content) catch e {
      message = match e {
        scan.ParseError(problem) => problem.message
        TooDeep(_) => "the parentheses are nested too deeply"
      }

      fail PlanError { line, message }
    }

    match statement {
      :trust(_) if trust is not none => fail PlanError { line, message: "trust is set twice" }
      :trust(seconds) => trust = seconds
      :service(added) if services.any(other => other.name == added.name) => fail PlanError {
        line,
        message: "there's already a service named {added.name}",
      }
      :service(added) => services.push(added)
      :maintenance(planned) => windows.push((line, planned))
      :event(subject, event) => events.push((line, subject, event))
    }
  }

  if services.is_empty() {
    fail PlanError { line: none, message: "it describes no service" }
  }

  // Retirements go last, so that each can be compared with its launch.
  events.sort_by(((_, _, event)) => event is :retirement)
  for (line, subject, event) in events { apply(edit services, subject, event, line) }

  parts = services.map(described => described.criteria.setups.all_parts())
  for (line, planned) in windows {
    if not schedule(edit services, parts, planned) {
      fail PlanError { line, message: "there's no {planned.scope.name} named {planned.name}" }
    }
  }

  if trust is some(seconds) {
    for edit described in services { described.criteria.trust = seconds }
  }

  services
}

fn apply(edit services: List<Service>, subject: Subject, event: Event, line: Int) {
  (name, at) = (subject.service, subject.at)
  edit described = services.first_where(other => other.name == name)
    else fail PlanError { line, message: "there's no service named {name}" }
  message: Text = match event {
    :change(setup) => {
      if described.change(at, setup) { return }
      "{name} already has a change in that second"
    }
    :launch if described.launch is not none => "{name} is launched twice"
    :launch => {
      described.launch = at
      return
    }
    :retirement if described.retirement is not none => "{name} is retired twice"
    :retirement if described.launch is some(launch) and at <= launch =>
      "{name} has to be retired after it's launched"
    :retirement => return described.retire(at)
  }

  fail PlanError { line, message }
}

// `parts` has those of each service. Returns false if the maintenance is of nothing that's
// described.
fn schedule(edit services: List<Service>, parts: [Set<Text>], planned: Maintenance) -> Bool {
  var is_found = false
  for index, edit described in services {
    match planned.scope {
      :part if parts[index].has(planned.name) =>
        described.criteria.part_maintenance.get_or_insert(planned.name, []).push(planned.window)
      :service if described.name == planned.name =>
        described.criteria.maintenance.push(planned.window)
      else => continue
    }

    is_found = true
  }

  is_found
}

fn parse_statement(line: Str) -> Statement {
  var input = scan.new(line)
  statement: Statement = match input.eat_word(word_bytes) {
    "trust" => :trust(parse_trust(edit input))
    "service" => :service(parse_service(edit input))
    "maintenance" => :maintenance(parse_maintenance(edit input))
    "change" => :event(parse_subject(edit input), :change(parse_setup(edit input)))
    "launch" => :event(parse_subject(edit input), :launch)
    "retire" => :event(parse_subject(edit input), :retirement)
    else => fail input.error("expected service, change, launch, retire, maintenance or trust")
  }

  if input.skip_to_token() is not none {
    fail input.error("didn't expect {line[input.offset()..].trim()}")
  }

  statement
}

// trust checks for 2m
fn parse_trust(edit input: Scanner) -> Int {
  expect_keyword(edit input, "checks")
  expect_keyword(edit input, "for")
  if time.parse_duration(input.eat_word(word_bytes)) is some(length)
      and length >= 1s
      and length.micros() % 1_000_000 == 0 {
    return length.seconds()
  }

  fail input.error("expected a time in whole seconds, such as 90s, 5m or 1h")
}

// service shop promises 99.9% needs db and 2 of (web1, web2, web3)
fn parse_service(edit input: Scanner) -> Service {
  name = parse_name(edit input)
  expect_keyword(edit input, "promises")
  promise = parse_promise(edit input)
    else fail input.error("expected a promise from 0% to 100%, with at most six decimal places")
  setups = Setups.new(parse_setup(edit input))
  Service { name, promise, criteria: Criteria { setups, trust: default_trust.seconds() } }
}

// needs db and 2 of (web1, web2, web3)
fn parse_setup(edit input: Scanner) -> Setup {
  expect_keyword(edit input, "needs")
  var parts = List<Text>()
  need = parse_need(edit input, edit parts)
  Setup { need, parts }
}

fn parse_promise(edit input: Scanner) -> Promise? {
  percent = try Percent.read(input.eat_word(word_bytes))
  if input.eat_token("%") { Promise.of(percent) } else { none }
}

// Adds each part that it meets to `names`, unless it's there already.
fn parse_need(edit input: Scanner, edit names: List<Text>) -> Need {
  max_depth 500

  var terms: List<Need> = [parse_term(edit input, edit names)]
  var has_and = false, has_or = false
  loop {
    if input.eat_keyword("and", word_bytes) {
      has_and = true
    } else if input.eat_keyword("or", word_bytes) {
      has_or = true
    } else {
      break
    }

    terms.push(parse_term(edit input, edit names))
  }

  // People read "db and web1 or web2" both ways, and the wrong one would hide outages.
  if has_and and has_or { fail input.error("use parentheses to mix `and` with `or`") }
  if terms is [only] { return only }
  :at_least(if has_or { 1 } else { terms.size }, terms)
}

fn parse_term(edit input: Scanner, edit names: List<Text>) -> Need {
  if input.eat_token("(") {
    inner = parse_need(edit input, edit names)
    input.expect_token(")")
    return inner
  }

  word = parse_name(edit input)
  if input.eat_keyword("of", word_bytes) {
    choices = parse_choices(edit input, edit names)
    if word.to_int() is some(count) and 1 <= count <= choices.size {
      return :at_least(count, choices)
    }

    fail input.error("expected a number from 1 to {choices.size} before `of`")
  }

  if names.find(word) is some(index) { return :part(index) }
  names.push(word)
  :part(names.size - 1)
}

fn parse_choices(edit input: Scanner, edit names: List<Text>) -> List<Need> {
  input.expect_token("(")
  var choices = List<Need>()
  loop {
    choice = parse_need(edit input, edit names)

    // It would count as its own spare.
    if choices.has(choice) { fail input.error("the same choice is listed twice") }
    choices.push(choice)
    if not input.eat_token(",") { break }
  }

  input.expect_token(")")
  choices
}

// maintenance of part db from 2027-01-03T02:00:00Z to 2027-01-03T03:00:00Z
fn parse_maintenance(edit input: Scanner) -> Maintenance {
  expect_keyword(edit input, "of")
  scope = Scope.from_name(input.eat_word(word_bytes))
    else fail input.error("expected `part` or `service`")
  name = parse_name(edit input)
  expect_keyword(edit input, "from")
  start = parse_time(edit input)
  expect_keyword(edit input, "to")
  end = parse_time(edit input)
  if end <= start { fail input.error("maintenance has to end after it starts") }
  Maintenance { scope, name, window: Period { start, end } }
}

// shop at 2026-12-15T00:00:00Z
fn parse_subject(edit input: Scanner) -> Subject {
  name = parse_name(edit input)
  expect_keyword(edit input, "at")
  Subject { service: name, at: parse_time(edit input) }
}

fn parse_time(edit input: Scanner) -> Int {
  moment = time.parse(input.eat_word(word_bytes))
    else fail input.error("expected a time such as 2027-01-03T02:00:00Z")
  moment.seconds()
}

fn parse_name(edit input: Scanner) -> Text {
  name = input.eat_word(word_bytes)
  if name is "" | "and" | "or" | "of" { fail input.error("expected a name") }
  name
}

fn expect_keyword(edit input: Scanner, keyword: Str) {
  if not input.eat_keyword(keyword, word_bytes) { fail input.error("expected `{keyword}`") }
}
