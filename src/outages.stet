// The page that lists a service's outages, and explains the selected one.
import extra/term_ui as ui
import extra/tui { Run, Style }
import ./app { App, Page }
import ./histories { Histories }
import ./period { Period }
import ./postmortem { Postmortem }
import ./stages { Stage }
import ./strips { muted }
import ./timeline { Span, Timeline }
import ./verdict { Verdict }
import ./wording { day_and_clock, duration }

const list_width = 39
const min_details_width = 36

pub fn show(edit state: App) {
  shown = state.board.accounts[state.selected_service]
  listed = shown.timeline.spans.filter(span => is_listed(span.verdict, state.page)).reversed()
  title = if state.page is :unknown_time { "Unknown time" } else { "Outages" }
  if listed.is_empty() {
    return ui.panel(title, height: :fill, () => ui.label("None in this month."))
  }

  ui.with_size((columns, _) => {
    if columns >= list_width + min_details_width {
      ui.row(() => panels(edit state, title, listed, :fixed(list_width)))
    } else {
      panels(edit state, title, listed, :fill)
    }
  })
}

fn panels(edit state: App, title: Str, listed: [Span], width: ui.Length) {
  selected = position_of(state.selected_second, listed)
  ui.panel("{title} ({listed.size})", width: width, () => {
    chosen = ui.list("outages", listed.size, selected, index => {
      list_row(listed[index], index == selected)
    })

    if chosen != selected or state.selected_second is none {
      state.selected_second = listed[chosen].period.start
    }
  })

  // Each outage's details have their own scroll position.
  span = listed[selected]
  now = state.board.now
  state.board.examine(state.selected_service, span, (found, histories) => {
    ui.component("{span.period.start}", () => details(found, histories, now))
  })
}

table is_listed(verdict: Verdict, page: Page) -> Bool {
  :down or :planned | :outages      => true
  :unknown          | :unknown_time => true
  _                 | _             => false
}

// If a late check has done away with the selected outage, this finds the next one in time.
fn position_of(second: Int?, newest_first: [Span]) -> Size {
  wanted = second else return 0
  newest_first.find_last_where(span => span.period.end > wanted) else 0
}

fn list_row(span: Span, is_selected: Bool) {
  text = " {day_and_clock(span.period.start)} {duration(span.period.seconds()).pad_start(15)}"
  ui.styled_text(
    [
      Run { text: if is_selected { "▶ " } else { "  " } },
      strips.cell(span.verdict),
      Run { text, style: Style { bold: is_selected } },
    ],
    wraps: false,
  )
}

fn details(found: Postmortem, histories: Histories, now: Moment) {
  span = found.stages.span
  stage_count = found.stages.periods.size
  parts = found.parts
  until = if span.period.end == now.seconds() { "now" } else { day_and_clock(span.period.end) }
  name_width = parts.map(part => part.name.size).max() else panic("a service has a part")
  ui.panel("{span.verdict.name} until {until}", width: :fill, () => {
    ui.scroll_list("details", stage_count + 1 + parts.size, index => {
      if index < stage_count {
        stage_rows(found.stages.stage(index, found.criteria, histories), span.verdict)
      } else if index == stage_count {
        ui.separator()
      } else {
        part = parts[index - stage_count - 1]
        part_strip(part.name, name_width, part.timeline)
      }
    })
  })
}

fn stage_rows(stage: Stage, verdict: Verdict) {
  ui.label(
    "{day_and_clock(stage.period.start)} for {duration(stage.period.seconds())}",
    style: muted,
  )
  ui.text(stage.explanation, style: strips.style_of(verdict))
}

fn part_strip(name: Str, name_width: Size, line: Timeline) {
  ui.with_size(height: :fit, (columns, _) => {
    if name_width <= columns / 2 {
      ui.row(gap: 1, () => {
        ui.label(name, width: :fixed(name_width))
        strip_row(line)
      })
    } else {
      // Long names go above their strips, where they have room to wrap.
      ui.text(name)
      strip_row(line)
    }
  })
}

fn strip_row(line: Timeline) {
  period = Period { start: line.start, end: line.end }
  ui.canvas(
    height: :fixed(1),
    (edit frame) => frame.put_row(0, 0, strips.strip(line, period, frame.columns)),
  )
}
