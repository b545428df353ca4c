// A whole month on a screen, for the tests of each subject. The service is shop, which promises
// 99.9% of December 2026, or all but 44m 38s. Times of day are on Wednesday the 2nd.
import time
import ./board { Board }
import ./plan
import ./samples { moment }
import ./screen { Screen }

// A part's checks say `result` from one time until another, or are left out if it's none.
pub data Spell { part: Text, from: Text, to: Text, result: Text? }

// A time is written as 10:00, or on another day as 15T10:00.
fn with_day(clock: Str) -> Text {
  if clock.contains("T") { clock } else { "02T{clock}" }
}

pub fn stamp_of(clock: Str) -> Text { "2026-12-{with_day(clock)}:00Z" }

pub const month_start = "01T00:00"
pub const month_end = "31T24:00"

pub fn failing(part: Str, from: Str, to: Str) -> Spell {
  Spell { part, from: with_day(from), to: with_day(to), result: "down" }
}

pub fn unchecked(part: Str, from: Str, to: Str) -> Spell {
  Spell { ..failing(part, from, to), result: none }
}

pub fn window(target: Str, from: Str, to: Str) -> Text {
  "maintenance of {target} from {stamp_of(from)} to {stamp_of(to)}"
}

pub fn change(at: Str, needs: Str) -> Text { "change shop at {stamp_of(at)} needs {needs}" }

fn first_moment() -> Moment { moment(stamp_of(month_start)) }

// Each part is checked on every minute, and is up outside its spells.
pub fn checks_file(parts: [Text], spells: [Spell]) -> Text {
  var text = ""
  start = first_moment()
  for minute in 0..31 * 1440 {
    stamp = time.format(start + 1m * minute)
    clock = stamp[8..16]
    for part in parts {
      spell = spells.first_where(it => it.part == part and it.from <= clock and clock < it.to)
      result: Text = if spell is some(found) { found.result else continue } else { "up" }
      text.add("{stamp} {part} {result}\n")
    }
  }

  text
}

// The month is over, and each part that shop ever needs has been checked.
pub fn in_december(
  needs: Str,
  statements: [Text],
  spells: [Spell],
  promise: Str = "99.9",
) -> Screen {
  services = plan.parse("service shop promises {promise}% needs {needs}\n{statements.join("\n")}")
  var board = Board.new(services, first_moment() + 24h * 31)
  board.turn_month(-1)
  board.feed(checks_file(services[0].criteria.setups.all_parts().keys(), spells))
  board.update(board.now)
  Screen.of(board, (120, 30))
}

// db fails for an hour, and db2 is checked in its place from the 15th.
pub fn db_is_replaced() -> List<Spell> {
  [
    failing("db", "10:00", "11:00"),
    unchecked("db", "15T00:00", month_end),
    unchecked("db2", month_start, "15T00:00"),
  ]
}
