// The front page, with a card for each service.
import extra/term_ui as ui
import extra/tui { Run, Style }
import ./account { Account, Standing }
import ./app { App }
import ./availability
import ./strips { muted }
import ./verdict { Verdict }
import ./wording { duration }

const indent = 2
const min_gauge_width = 10
pub const scrollbar_width = 1

table standing_look(standing: Standing) -> (Str, tui.Color) {
  :kept     => ("kept", :green)
  :in_doubt => ("in doubt", :yellow)
  :broken   => ("broken", :red)
}

pub fn show(edit state: App) {
  if state.board.accounts.is_empty() { return ui.label("No services in this month.") }

  ui.with_size((columns, _) => {
    accounts = state.board.accounts
    ruler(accounts[0], columns)
    state.selected_service = ui.list("services", accounts.size, state.selected_service, index => {
      card(accounts[index], columns, is_selected: index == state.selected_service)
      ui.label("")
    })
  })
}

// The selected service's card, for the top of its own pages. What it needs is cut short if that
// would crowd the page.
pub fn heading(state: App, page_rows: Size) {
  shown = state.board.accounts[state.selected_service]
  ui.with_size(height: :fit, (columns, _) => {
    ruler(shown, columns)
    card(shown, columns)
  })

  setup = shown.service.criteria.setups.at(shown.latest_second(state.board.now.seconds()))
  ui.column(
    height: :at_most(max(page_rows / 5, 1)),
    padding: (indent, 0),
    () => ui.text("needs {wording.formula(setup.need, setup.parts)}"),
  )
}

// The days of the month, to go above cards.
fn ruler(shown: Account, columns: Size) {
  width = day_width(columns)
  step = if width >= 3 { 1 } else { 7 }
  var text = " ".repeat(indent)
  for day in 1..=shown.day_count() by step { text.add("{day}".pad_end(width * step)) }
  ui.label(text.trim_end(), style: muted)
}

fn card(shown: Account, columns: Size, is_selected: Bool = false) {
  (standing, color) = standing_look(shown.standing())
  var headline: List<Run> = [
    Run { text: if is_selected { "▶ " } else { "  " } },
    Run { text: shown.service.name, style: Style { bold: true } },
  ]
  status: List<Run> = [
    present_state(shown.current),
    Run { text: "  {shown.service.promise.text().without_trailing_zeros()}% " },
    Run { text: standing, style: Style { color } },
  ]
  left = countdown(shown)

  // A long name gets a row of its own, so that it can't hide the status.
  width = (headline + status).sum(run => run.text.char_count()) + 1 + left.size
  if width > columns - scrollbar_width { ui.styled_text(replace(edit headline, []), wraps: false) }
  ui.row(gap: 1, () => {
    ui.styled_text(headline + status, wraps: false, width: :fill)
    ui.label(left, style: Style { color, bold: true })
  })

  ui.row(() => {
    ui.styled_text(day_cells(shown, day_width(columns)), wraps: false)
    ui.progress_bar(max(shown.remaining(), 0), shown.allowance(), style: Style { color })
  })

  totals_and_availability(shown)
}

fn totals_and_availability(shown: Account) {
  totals = shown.totals
  times = "  down {duration(totals.down)} · planned {duration(totals.planned)} · unknown {duration(totals.unknown)}"
  figure = availability.reached(shown) else return ui.label(times, style: muted)
  share = wording.available(figure)
  both = "{times} · {share}"

  // These are the card's own columns, without any that a scrollbar has taken.
  ui.with_size(height: :fit, (columns, _) => {
    if both.char_count() <= columns {
      ui.label(both, style: muted)
    } else {
      ui.label(times, style: muted)
      ui.label("  {share}", style: muted)
    }
  })
}

fn present_state(current: Verdict?) -> Run {
  verdict = current else return Run { text: "  ● not in service now", style: muted }
  Run { text: "  ● {verdict.name} now", style: strips.style_of(verdict) }
}

fn countdown(shown: Account) -> Text {
  left = shown.remaining()
  "{duration(left.abs())} {if left < 0 { "over its" } else { "left of" }} {duration(shown.allowance())}"
}

fn day_width(columns: Size) -> Size { ((columns - indent - min_gauge_width) / 31).clamp(1, 4) }

fn day_cells(shown: Account, width: Size) -> List<Run> {
  gap = if width > 1 { 1 } else { 0 }
  var runs: List<Run> = [Run { text: " ".repeat(indent) }]
  for index in 0..shown.day_count() {
    runs.push(strips.cell(strips.worst(shown.timeline, shown.day(index)), width - gap))
    runs.push(Run { text: " ".repeat(gap) })
  }

  runs + [Run { text: " " }]
}
