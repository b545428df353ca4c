// A sample board on a screen with no terminal, for the tests of each page.
import extra/term_ui as ui
import extra/tui
import ./app { App }
import ./board { Board }
import ./plan
import ./samples { moment }
import ./view

pub const up = "\x1b[A"
pub const down = "\x1b[B"
pub const right = "\x1b[C"
pub const left = "\x1b[D"

const services = """
  trust checks for 72h
  service shop promises 99.9% needs db and 2 of (web1, web2, web3)
  service admin promises 99.99% needs db
  service mail promises 99% needs smtp
  maintenance of part db from 2027-01-01T02:00:00Z to 2027-01-01T03:00:00Z
  """

const checks = """
  2027-01-01T00:00:00Z db up
  2027-01-01T00:00:00Z web1 up
  2027-01-01T00:00:00Z web2 up
  2027-01-01T00:00:00Z web3 up
  2027-01-01T02:00:00Z db down
  2027-01-01T02:30:00Z db up
  2027-01-02T10:00:00Z db down
  2027-01-02T10:05:00Z web1 down
  2027-01-02T10:05:00Z web2 down
  2027-01-02T10:10:00Z db up
  2027-01-02T10:20:00Z web1 up
  """

pub type Screen { pub state: App, session: ui.Session }

pub fn Screen.new(size: (Int, Int) = (80, 24)) -> Screen {
  var screen = Screen.describing(services, size)
  screen.add_check(checks)
  screen
}

// It has no checks yet.
pub fn Screen.describing(services_file: Str, size: (Int, Int) = (80, 24)) -> Screen {
  Screen.of(Board.new(plan.parse(services_file), moment("2027-01-03T12:00:00Z")), size)
}

pub fn Screen.of(take shown: Board, size: (Int, Int)) -> Screen {
  Screen { state: App { board: shown }, session: ui.Session.new(size, view.theme) }
}

pub fn Screen.add_check(edit self, line: Str) {
  @state.board.feed("{line}\n")
  @wait(0s)
}

pub fn Screen.wait(edit self, length: Duration) {
  @state.change_board((edit shown) => shown.update(shown.now + length))
}

fn Screen.frame(edit self) -> tui.Frame {
  @session.render((edit provider) => with ui.View = edit provider { view.show(edit @state) })
}

pub fn Screen.after(edit self, keys: Str) -> Text {
  @session.send_keys(keys)
  @frame().text()
}

pub fn Screen.has_in_color(edit self, phrase: Str, color: tui.Color) -> Bool {
  @frame().runs().any(row => row.any(run => run.text.contains(phrase) and run.style.color == color))
}

pub fn Screen.text(edit self) -> Text { @after("") }

pub fn explanation_rows(text: Str) -> List<Text> {
  text.lines().filter_map(
    row => row.cut_text("││").1.map(rest => "{rest.trim_suffix(" ").trim_suffix("│").trim()}")
  )
}

// Whether one row has all of these.
pub fn has_row(text: Str, phrases: [Str]) -> Bool {
  text.lines().any(row => phrases.all(phrase => row.contains(phrase)))
}
