// What's on every screen: the title, warnings and the keys.
import time
import extra/term_ui as ui
import extra/tui { Style }
import ./app { App }
import ./board { Board }
import ./checks { Skipped }
import ./days
import ./outages
import ./strips
import ./wall
import ./wording

// Lists mark their selection with an arrow, since reversing a strip would swap its colors.
pub const theme = ui.Theme { selection: Style {}, inactive_selection: Style {} }

const warning = Style { color: :yellow }
const alarm = Style { color: :red, bold: true }

pub fn show(edit state: App) {
  ui.column(padding: (1, 0), () => {
    title(state.board)
    ui.separator()
    ui.with_size((_, rows) => page(edit state, rows))
    footer(state)
  })

  if ui.is_pressed(:enter, help: "outages") { state.open(:outages) }
  if ui.is_pressed(:char('d'), help: "days") { state.open(:days) }
  if ui.is_pressed(:char('u'), help: "unknown") { state.open(:unknown_time) }
  if state.page is not :wall and ui.is_pressed(:escape, help: "wall") { state.open(:wall) }

  if ui.is_pressed(:left, help: "back") { state.turn_month(-1) }
  if ui.is_pressed(:right, help: "next") { state.turn_month(1) }
  if ui.is_pressed(:char('q'), help: "quit") { ui.quit() }
}

fn page(edit state: App, rows: Size) {
  match state.page {
    :wall => wall.show(edit state)
    :days => {
      wall.heading(state, rows)
      days.show(state.board.accounts[state.selected_service], state.board.now)
    }
    :outages | :unknown_time => {
      wall.heading(state, rows)
      outages.show(edit state)
    }
  }
}

fn title(shown: Board) {
  month = "{time.month_names[shown.month.month - 1]} {shown.month.year}"
  ui.row(gap: 1, () => {
    ui.label("Uptime · {month}", style: Style { bold: true }, width: :fill)
    ui.label(wording.timestamp(shown.now.seconds()))
  })
}

fn footer(state: App) {
  log = state.board.log
  if state.plan_problem is some(problem) {
    // A reason can quote the rest of its line, so it's cut short if it would crowd the page.
    ui.column(
      height: :at_most(2),
      () => ui.text("Services file not applied: {problem}", style: alarm),
    )
  }

  if state.read_problem is some(problem) {
    ui.label("Can't read the checks: {problem}", style: alarm)
  }

  if log.unreadable_lines is some(lines) { skipped_row(lines) }
  if log.unneeded_lines is some(lines) { skipped_row(lines) }

  match state.board.coverage() {
    :no_checks => ui.label("No checks yet.", style: warning)
    :begins_late(first) =>
      ui.label("Checks begin {wording.timestamp(first)}. Earlier time is unknown.", style: warning)
    :whole_month => {}
  }

  ui.row(() => {
    ui.styled_text(strips.legend(), wraps: false, width: :fill)
    waiting = if log.has_unfinished_line() { ", 1 unfinished line" } else { "" }
    ui.label("{log.check_count.with_noun("check", "checks")}{waiting}", style: strips.muted)
  })

  ui.key_help()
}

fn skipped_row(skipped: Skipped) {
  lines = skipped.count.with_noun("line", "lines")
  ui.label("{lines} skipped. Line {skipped.line}: {skipped.problem.message}", style: warning)
}
