// uptime SERVICES CHECKS
//
// Shows how much permitted downtime each service has left this month, as CHECKS grows and
// SERVICES is edited.
import cli
import io
import screen_io { ScreenIo }
import system
import tasks
import terminal
import extra/term_ui as ui
import ./app { App }
import ./board { Board }
import ./follower { Follower }
import ./plan
import ./plan_file { PlanFile }
import ./sources { Sources }
import ./view

// Shows how much permitted downtime each service has left this month.
data Options {
  services: cli.File,  // lines such as: service shop promises 99.9% needs db and 2 of (a, b, c)
  checks: cli.File,    // lines such as: 2027-01-06T05:00:00Z db up
}

Options is cli.Cli { services as "SERVICES", checks as "CHECKS" }

// How long the program has to finish after a signal such as SIGTERM.
const time_to_stop = 5s

// This is under a second so that the countdown doesn't skip any.
const refresh_interval = 500ms

// Takes over the terminal, reads the checks, runs the view until it ends, and puts the terminal
// back.
fn run_on_screen(edit state: App, edit files: Sources) -> ui.Ending {
  (ending, received) = terminal.full_screen(time_to_stop, screen => with ScreenIo = screen.io() {
    // Taking the terminal drops what was typed before, so the slow work of starting comes after.
    files.checks.catch_up(edit state.board) catch e {
      if tasks.is_canceled() { return :interrupted }
      fail e
    }

    state.board.update(Clock.now())

    // Keys that were typed while the board was busy arrive together, so Esc is never read as Alt.
    options = ui.Options { theme: view.theme, uses_alt: false }

    // `ui.run` would copy every check at each event, and there's no unsaved work to protect.
    ui.run_without_undo(options, (edit provider) => with ui.View = edit provider {
      if ui.every("refresh", refresh_interval) { files.refresh(edit state) }

      view.show(edit state)
    })
  })

  // If a signal stopped the program, it exits by that signal once main has returned.
  if received is some(signal) { Signals.exit_with_signal(signal) }
  ending
}

fn main() -> u8 {
  options = cli.read<Options>("uptime") catch e { return cli.report(e) }
  path = options.services.path()
  (services_file, services) = PlanFile.open(path) catch e {
    return match e {
      io.Error(problem) => io.report(1, "uptime: {problem}")
      plan.PlanError(mistake) =>
        io.report(1, system.unquoted_line("uptime: {path.display()}: {mistake}"))
    }
  }

  var state = App { board: Board.new(services, Clock.now()) }
  var files = Sources { services_file, checks: Follower.new(options.checks.path()) }

  // This is said before the screen is cleared, and even if there's no terminal.
  _ = files.checks.open() catch e { return io.report(1, "uptime: {e}") }

  ending = run_on_screen(edit state, edit files) catch e {
    return match e {
      io.Error(problem) => io.report(1, "uptime: {problem}")
      else => io.report(1, "uptime: can't use the terminal: {e}")
    }
  }

  match ending {
    :quit => 0
    :interrupted => 130  // as a shell reports Ctrl-C
  }
}
