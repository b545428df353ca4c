// Small values that the tests of several modules use.
import time
import ./need { Need }

pub fn moment(text: Str) -> Moment { time.parse(text) else panic("{text} isn't a time") }

// A second, as either file would give it.
pub fn stamp(second: Int) -> Text { time.format(Moment.from_seconds(second)) }

// A database and any two of three web servers.
pub fn shop() -> Need {
  :at_least(2, [:part(0), :at_least(2, [:part(1), :part(2), :part(3)])])
}
