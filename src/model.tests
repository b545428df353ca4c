// Made-up teams, and a slow, plain model of the rules to compare the board with. It runs none of
// the board's code, and borrows only the names of the verdicts. team_board.tests gives a team's two
// files to the real board.
import random { Rng }
import ./samples { stamp }
import ./verdict { Verdict, is_waived }

pub type PartName = a | b | c | d
pub type Rule = part(PartName) | at_least(Int, List<Rule>)

pub data Sample { at: Int, part: PartName, said: Text, comment: Text }
pub data Window { start: Int, end: Int, target: Target }
pub data Change { service: Size, at: Int, rule: Rule }
pub type Target = part(PartName) | service(Size)

// The services are named s0, s1 and so on. Each promises 99.9998%, which allows 5 seconds in
// January and 4 in February, if it's in service for all of them.
pub data Team {
  trust: Int,
  rules: List<Rule>,
  changes: List<Change>,  // in no order
  launches: List<Int?>,
  retirements: List<Int?>,
  windows: List<Window>,
  samples: List<Sample> = [],
}

// Everything happens within half a minute that has the end of January 1970 in it.
pub const february = 31 * 86_400
pub const march = february + 28 * 86_400
pub const first_second = february - 10
pub const last_second = february + 20

pub fn any_second(edit rng: Rng) -> Int { rng.between(first_second, last_second) }

fn any_part(edit rng: Rng) -> PartName { PartName.all[rng.below(4)] }

const unreadable_results: List<Text> = [
  "",
  "DOWN",
  "Up",
  "down timeout",
  "up 12ms",
  "up down",
  "upp",
  "\u{0}",
  "é",
]

pub fn any_sample(edit rng: Rng) -> Sample {
  said: Text = if rng.chance(0.15) {
    unreadable_results[rng.below(unreadable_results.size)]
  } else if rng.chance(0.6) {
    "up"
  } else {
    "down"
  }

  comment: Text = if rng.chance(0.2) { ["#up", " # down", " # slow"][rng.below(3)] } else { "" }
  Sample { at: any_second(edit rng), part: any_part(edit rng), said, comment }
}

pub fn Sample.is_readable(self) -> Bool { @said is "up" | "down" }

// A part often comes up in several places.
pub fn any_rule(edit rng: Rng, depth: Int) -> Rule {
  if depth == 0 or rng.chance(0.2) { return :part(any_part(edit rng)) }
  var choices = List<Rule>()
  for _ in 0..rng.between(1, 4) { choices.push_unique(any_rule(edit rng, depth - 1)) }
  :at_least(rng.between(1, choices.size), choices)
}

pub fn any_team(edit rng: Rng) -> Team {
  rules: List<Rule> = [any_rule(edit rng, 2), any_rule(edit rng, 2)]
  var changes = List<Change>()
  for _ in 0..if rng.chance(0.3) { 0 } else { rng.between(1, 8) } {
    change = Change { service: rng.below(2), at: any_second(edit rng), rule: any_rule(edit rng, 2) }
    if not changes.any(other => other.service == change.service and other.at == change.at) {
      changes.push(change)
    }
  }

  named = (rules + changes.map(change => change.rule)).flat_map(rule => rule.parts())
  var windows = List<Window>()
  for _ in 0..rng.below(5) {
    (start, part) = (any_second(edit rng), any_part(edit rng))
    is_of_part = named.has(part) and rng.chance(0.7)
    target: Target = if is_of_part { :part(part) } else { :service(rng.below(2)) }
    windows.push(Window { start, end: start + rng.between(1, 12), target })
  }

  var launches = List<Int?>(), retirements = List<Int?>()
  for _ in rules {
    launch = rng.between(first_second, last_second - 1)
    launches.push(if rng.chance(0.25) { launch } else { none })
    retirements.push(if rng.chance(0.25) { rng.between(launch + 1, last_second) } else { none })
  }

  Team { trust: rng.between(1, 20), rules, changes, launches, retirements, windows }
}

pub fn Team.is_in_service(self, index: Size, second: Int) -> Bool {
  if @launches[index] is some(launch) and second < launch { return false }
  if @retirements[index] is some(retirement) { second < retirement } else { true }
}

// Nothing changes before `first_second` or after `last_second`, so each side is counted at once.
pub fn Team.seconds_in_service(self, index: Size, start: Int, end: Int) -> Int {
  var count = 0
  if @is_in_service(index, first_second - 1) { count += max(min(end, first_second) - start, 0) }
  if @is_in_service(index, last_second) { count += max(end - max(start, last_second), 0) }
  for second in max(start, first_second)..min(end, last_second) {
    count += Int(@is_in_service(index, second))
  }

  count
}

pub fn Team.allowance(self, index: Size, start: Int, end: Int) -> Int {
  @seconds_in_service(index, start, end) * 2 / 1_000_000
}

// The services that are on the wall of this month.
pub fn Team.listed(self, start: Int, end: Int) -> List<Size> {
  indexes: List<Size> = [0, 1]
  indexes.filter(index => @seconds_in_service(index, start, end) > 0)
}

// The needs in force.
pub fn Team.rule(self, index: Size, second: Int) -> Rule {
  made = @changes.filter(change => change.service == index and change.at <= second)
  if made.max_by(change => change.at) is some(latest) { latest.rule } else { @rules[index] }
}

// Each is given once, in the order that they're first named.
pub fn Rule.parts(self) -> List<PartName> {
  match self {
    :part(name) => [name]
    :at_least(_, choices) => Set.of(choices.flat_map(choice => choice.parts())).keys()
  }
}

pub fn Rule.holds(self, working: [PartName]) -> Bool {
  match self {
    :part(name) => working.has(name)
    :at_least(count, choices) => choices.count(choice => choice.holds(working)) >= count
  }
}

pub fn Rule.is_broken_by(self, lost: [PartName]) -> Bool {
  not @holds(PartName.all.filter(part => not lost.has(part)))
}

pub fn Rule.text(self) -> Text {
  match self {
    :part(name) => name.name
    :at_least(count, choices) => {
      texts = choices.map(choice => choice.text())
      if texts.size > 1 and count == 1 { return "({texts.join(" or ")})" }
      if texts.size > 1 and count == texts.size { return "({texts.join(" and ")})" }
      "{count} of ({texts.join(", ")})"
    }
  }
}

// Reads a need or a cause off the screen, as a person would. It fails on `and` mixed with `or`.
pub fn read_rule(text: Str) -> Rule {
  spaced = text.replace("(", " ( ").replace(")", " ) ").replace(",", " , ")
  var words = spaced.words().list().map(word => "{word}").reversed()
  rule = read_terms(edit words)
  expect words.is_empty()
  rule
}

// The next word is the last in `words`.
fn read_terms(edit words: List<Text>) -> Rule {
  var terms: List<Rule> = [read_term(edit words)]
  joint: Text = words.last() else ""
  if joint is not "and" | "or" { return terms[0] }
  while words.last() == joint {
    _ = words.pop()
    terms.push(read_term(edit words))
  }

  :at_least(if joint == "or" { 1 } else { terms.size }, terms)
}

fn read_term(edit words: List<Text>) -> Rule {
  word = words.pop() else panic("it ends too soon")
  if PartName.from_name(word) is some(name) { return :part(name) }
  count = if word == "(" { 1 } else { word.to_int() else panic("didn't expect {word}") }
  if word != "(" { expect words.pop() == "of" and words.pop() == "(" }
  var choices: List<Rule> = [read_terms(edit words)]
  while word != "(" and words.last() == "," {
    _ = words.pop()
    choices.push(read_terms(edit words))
  }

  expect words.pop() == ")"
  :at_least(count, choices)
}

pub fn Sample.line(self) -> Text { "{stamp(@at)} {@part.name} {@said}{@comment}\n" }

pub fn Team.services_file(self) -> Text {
  var text = "trust checks for {@trust}s\n"
  for index, rule in @rules {
    text.add("service s{index} promises 99.9998% needs {rule.text()}\n")
  }

  for change in @changes {
    text.add("change s{change.service} at {stamp(change.at)} needs {change.rule.text()}\n")
  }

  for index in 0..@rules.size {
    if @retirements[index] is some(at) { text.add("retire s{index} at {stamp(at)}\n") }
    if @launches[index] is some(at) { text.add("launch s{index} at {stamp(at)}\n") }
  }

  for window in @windows {
    target = match window.target {
      :part(name) => "part {name.name}"
      :service(index) => "service s{index}"
    }

    text.add("maintenance of {target} from {stamp(window.start)} to {stamp(window.end)}\n")
  }

  text
}

pub fn subsets(parts: [PartName]) -> List<List<PartName>> {
  [first, ..] = parts else return [[]]
  others = subsets(parts[1..])
  others + others.map(other => other + [first])
}

// The parts whose latest fresh checks all had this result. A check is no use unless it's later than
// each of its part's unreadable results so far.
pub fn Team.known(self, is_up: Bool, second: Int) -> List<PartName> {
  PartName.all.filter(part => {
    so_far = @samples.filter(sample => sample.part == part and sample.at <= second)
    fresh = so_far
      .filter(sample => second - @trust < sample.at)
      .filter(sample => so_far.all(other => other.is_readable() or other.at < sample.at))
    latest = fresh.filter(sample => fresh.all(other => other.at <= sample.at))
    not latest.is_empty() and latest.all(sample => (sample.said == "up") == is_up)
  })
}

pub fn Team.in_maintenance(self, index: Size, second: Int) -> List<PartName> {
  open = @windows.filter(window => window.start <= second < window.end)
  needed = @rule(index, second).parts()
  PartName.all.filter(
    part => open.any(
      window => window.target == :part(part)
        or (window.target == :service(index) and needed.has(part))
    )
  )
}

// Tries all that the unchecked parts might have done.
pub fn Team.verdict(self, index: Size, second: Int) -> Verdict {
  (up, down) = (@known(true, second), @known(false, second))
  (rule, planned) = (@rule(index, second), @in_maintenance(index, second))
  var possible = List<Verdict>()
  for lucky in subsets(PartName.all.filter(part => not up.has(part) and not down.has(part))) {
    lost = PartName.all.filter(part => not up.has(part) and not lucky.has(part))
    possible.push_unique(
      if not rule.is_broken_by(lost) {
        :up
      } else if rule.is_broken_by(lost.filter(part => planned.has(part)))
          and not rule.is_broken_by(lost.filter(part => not planned.has(part))) {
        :planned
      } else {
        :down
      }
    )
  }

  if possible is [only] { only } else { :unknown }
}

// Whether it's unknown time that doesn't count toward "in doubt".
pub fn Team.is_waived(self, index: Size, second: Int) -> Bool {
  (up, planned) = (@known(true, second), @in_maintenance(index, second))
  @verdict(index, second) == :unknown
    and @rule(index, second).parts().filter(part => not planned.has(part)).all(part => up.has(part))
}

// Before `first_second` there's no maintenance.
pub fn Team.waived(self, index: Size, start: Int, end: Int) -> Int {
  var count = 0
  for second in max(start, first_second)..end {
    count += Int(@is_in_service(index, second) and @is_waived(index, second))
  }

  count
}

// Has enough checks, close enough together, to make outages with several stages.
pub fn checked_team(seed: Int) -> Team {
  var rng = random.new(seed), team = any_team(edit rng)
  team.samples = List.filled_by(rng.between(5, 40), _ => any_sample(edit rng))
  team
}

// How many seconds are up, down, planned and unknown. Those before `first_second` have no checks.
pub fn Team.totals(self, index: Size, start: Int, end: Int) -> List<Int> {
  var totals: List<Int> = [0, 0, 0, @seconds_in_service(index, start, min(end, first_second))]
  for second in max(start, first_second)..end {
    if @is_in_service(index, second) { totals[Int(@verdict(index, second))] += 1 }
  }

  totals
}

// How many whole millionths of the seconds in service weren't charged, and whether that's certain.
pub fn Team.availability(self, index: Size, start: Int, end: Int) -> (Int, Bool)? {
  served = @seconds_in_service(index, start, end)
  if served == 0 { return none }
  [_, charged, _, unknown] = @totals(index, start, end) else panic("there are four")
  (1_000_000 - (charged * 1_000_000).ceil_div(served), unknown == @waived(index, start, end))
}
