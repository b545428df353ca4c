// Times, availability and needs, as the board writes them.
import time
import ./availability { Availability }
import ./need { Need }
import ./service { Percent }

// This is always exact, since a promise can turn on one second.
pub fn duration(seconds: Size) -> Text {
  (days, hours, minutes) = (seconds / 86_400, seconds / 3600 % 24, seconds / 60 % 60)
  last = "{(seconds % 60).zero_pad(2)}s"
  if days > 0 {
    return "{days}d {hours.zero_pad(2)}h {minutes.zero_pad(2)}m {last}"
  }

  if hours > 0 { return "{hours}h {minutes.zero_pad(2)}m {last}" }
  if minutes > 0 { "{minutes}m {last}" } else { "{seconds}s" }
}

expect duration(0) == "0s"
expect duration(2678) == "44m 38s"
expect duration(3605) == "1h 00m 05s"
expect duration(90_060) == "1d 01h 01m 00s"

const weekdays = ["Mon", "Tue", "Wed", "Thu", "Fri", "Sat", "Sun"]

pub fn day(second: Int) -> Text {
  date = time.date(Moment.from_seconds(second))
  "{weekdays[date.weekday() - 1]} {date.day.zero_pad(2)}"
}

pub fn clock(second: Int) -> Text {
  at = time.time_of_day(Moment.from_seconds(second))
  "{at.hour.zero_pad(2)}:{at.minute.zero_pad(2)}:{at.second.zero_pad(2)}"
}

pub fn day_and_clock(second: Int) -> Text { "{day(second)} {clock(second)}" }

expect day_and_clock(90_061) == "Fri 02 01:01:01"

pub fn timestamp(second: Int) -> Text {
  "{time.date(Moment.from_seconds(second))} {clock(second)} UTC"
}

expect timestamp(90_061) == "1970-01-02 01:01:01 UTC"

// Unknown time isn't charged, so it's in the figure, but it mustn't be passed off as up.
pub fn available(figure: Availability) -> Text {
  digits = figure.percent.text()
  number = digits[..digits.size - (Percent.places - figure.places)]
  "{number}% available{if figure.is_certain { "" } else { " at best" }}"
}

// Writes a need as the services file would.
pub fn formula(needed: Need, parts: [Text], is_operand: Bool = false) -> Text {
  match needed {
    :part(index) => parts[index]
    :at_least(_, [only]) => formula(only, parts, is_operand)
    :at_least(count, choices) if 1 < count < choices.size => {
      "{count} of ({choices.map(choice => formula(choice, parts)).join(", ")})"
    }
    :at_least(count, choices) => {
      // A cause can reach one part by two routes, and "a and a" is just "a".
      operands = Set.of(choices.map(choice => formula(choice, parts, is_operand: true))).keys()
      text = operands.join(if count == 1 { " or " } else { " and " })
      if is_operand and operands.size > 1 { "({text})" } else { text }
    }
  }
}
