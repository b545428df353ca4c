// The page that shows each day of a service's month as a strip of 24 hours, the latest first.
import extra/term_ui as ui
import extra/tui { Run }
import ./account { Account, day_seconds }
import ./period { Period }
import ./strips { muted }
import ./wall { scrollbar_width }
import ./wording

const label_width = "  Mon 01 ".size
const total_width = " 1d 00h 00m 00s down".size

pub fn show(shown: Account, now: Moment) {
  days_begun = (min(now.seconds(), shown.month.end) - shown.month.start).ceil_div(day_seconds)
  ui.with_size((columns, _) => {
    hour_width = max((columns - label_width - total_width - scrollbar_width) / 24, 1)
    ui.separator()
    ruler(hour_width)
    ui.scroll_list(
      "days",
      days_begun,
      row => day_row(shown, shown.day(days_begun - 1 - row), 24 * hour_width),
    )
  })
}

fn ruler(hour_width: Size) {
  var text = " ".repeat(label_width)
  for hour in 0..24 by 3 { text.add(hour.zero_pad(2).pad_end(3 * hour_width)) }
  ui.label(text, style: muted)
}

fn day_row(shown: Account, day: Period, width: Size) {
  var runs: List<Run> = [Run { text: "  {wording.day(day.start)} " }]
  runs.append(strips.strip(shown.timeline, day, width))
  charged = shown.timeline.seconds(:down, day)
  if charged > 0 {
    runs.push(Run { text: " {wording.duration(charged)} down", style: strips.style_of(:down) })
  }

  ui.styled_text(runs, wraps: false)
}
