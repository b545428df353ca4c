// These tests run the real main on a fake terminal. Time is simulated, so waiting takes no time.
import random
import sockets { FakeSignals }
import system { FakeDisk, FakeEnv, FakeLog, FakeStdin, FakeStdout }
import tasks
import unix { FakeTerminal }
import extra/tui
import ./running { Running }
import ./screen { down, left, right, up }

fn disk_with_files() -> FakeDisk {
  var disk = FakeDisk.new()
  disk.files["services.txt"] = copy "service shop promises 99% needs db".bytes
  disk.files["checks.log"] = []
  disk
}

with Env = FakeEnv { vars: Map(), arguments: ["services.txt", "checks.log"] },
  Fs, Disk, FileInfo, FileControl = disk_with_files(),
  Log = FakeLog.new(),
  Signals = FakeSignals.new(),
  Stdin = FakeStdin { input: [], stays_open: true },
  Stdout, Console = FakeStdout.new(),
  Terminal = FakeTerminal.new()

test "q quits, and the terminal is put back" {
  // If the q were lost, the program would rightly keep running.
  run_as_written()
  Stdin.after(2s, "q")
  expect main() == 0 and Terminal.mode is :normal
  expect Stdout.out.contains("shop")
}

test "the wall outlasts a missing checks file, and reads the new one" {
  run_as_written()
  Stdin.after(5s, "q")
  (code, _) = tasks.all(
    () => main(),
    () => {
      _ = tasks.sleep(1s)
      io.remove("checks.log")
      _ = tasks.sleep(1s)
      expect Stdout.out.contains("Can't read the checks") and not Stdout.out.contains("● down")
      io.save("checks.log", "{Clock.now()} db down\n")
    },
  )
  expect code == 0 and Stdout.out.contains("● down")
}

test "the program doesn't start without both files" {
  name = each("services.txt", "checks.log")
  io.remove("./{name}")
  expect main() == 1 and Log.lines.any(line => line.contains(name))
}

test "a mistake in the services is reported with its line" {
  io.save("services.txt", "\nservice shop")
  expect main() == 1 and Log.lines == ["uptime: services.txt: line 2: expected `promises`"]
}

test "a change, a launch or a retirement that clashes with another is reported with its line" {
  statements = each(
    "change shop at 2026-12-15T00:00:00Z needs a\nchange shop at 2026-12-15T01:00:00+01:00 needs b",
    "launch shop at 2026-12-10T00:00:00Z\nlaunch shop at 2026-12-11T00:00:00Z",
    "launch shop at 2026-12-10T00:00:00Z\nretire shop at 2026-12-10T00:00:00Z",
  )
  io.save("services.txt", "service shop promises 99.9% needs db\n{statements}")
  expect main() == 1 and Log.lines.any(line => line.starts_with("uptime: services.txt: line 3: "))
}

test "Ctrl-C isn't a success" {
  run_as_written()
  Stdin.after(1s, "\x03")
  expect main() == 130
}

test "the terminal is put back after SIGTERM" {
  run_as_written()  // If the signal were lost, the program would rightly keep running.
  Signals.after(1s, :term)
  _ = main()
  expect Terminal.mode is :normal and Signals.exit_signal == :term
}

test "the program reports that there's no terminal" {
  Terminal.attached = false
  expect main() == 1 and Log.lines.any(line => line.contains("can't use the terminal"))
}

test "an edit of the services shows within five seconds, as does a mistake in them" {
  run_as_written()
  Stdin.after(12s, "q")
  (code, _) = tasks.all(
    () => main(),
    () => {
      _ = tasks.sleep(1s)
      io.save("services.txt", "service admin promises 99% needs db")
      _ = tasks.sleep(5s)
      expect Stdout.out.contains("admin") and not Stdout.out.contains("not applied")
      io.save("services.txt", "service")
      _ = tasks.sleep(5s)
      expect Stdout.out.contains("Services file not applied: line 1: expected a name")
    },
  )
  expect code == 0
}

// The first service has an outage of several stages, and each has outages and unknown time.
fn save_two_services() {
  io.save(
    "services.txt",
    """
      trust checks for 1h
      service first promises 99% needs a and b and c and d
      service second promises 99% needs e
      """,
  )
  var checks = ""
  for day in ["02-27", "02-28", "03-01"] {
    for minute in 0..20 {
      part = ["a", "b", "c", "d", "e"][minute % 5]
      result = if minute < 10 { "down" } else { "up" }
      checks.add("2027-{day}T00:{minute.zero_pad(2)}:00Z {part} {result}\n")
    }
  }

  io.save("checks.log", checks)
  _ = tasks.sleep(2h)
}

// Runs the program for a little over half a minute, and returns what's then on its terminal.
fn screen_of_main() -> Text {
  Stdin.after(31s, "q")
  (code, text) = tasks.all(
    () => main(),
    () => {
      _ = tasks.sleep(30250ms)
      var pane = tui.Pane.new(80, 24, 0)
      _ = pane.push(Stdout.out)
      pane.frame(0).text()
    },
  )
  expect code == 0
  text
}

test "Esc, Down and Enter open the next service's outages, though they arrive together" {
  run_as_written()
  save_two_services()
  Stdin.after(1s, "\r")
  Stdin.after(2s, "\x1b{down}\r")
  text = screen_of_main()
  expect text.contains("  second  ●") and text.contains("Enough to cause it: e")
}

test "Esc and q quit, though they arrive together" {
  run_as_written()
  Stdin.after(1s, "\r")
  Stdin.after(2s, "\x1bq")
  Stdin.after(3s, "\x03")
  expect main() == 0
}

fn rows_of(text: Str) -> List<Text> { text.lines().map(row => "{row.trim_end()}") }

test "any keys lead to the same screen, however close together they arrive" (seed: Int) {
  run_as_written()
  save_two_services()
  choices = ["\r", "d", "u", "\t", "\x1b", "\x1b", up, down, down, left, right]
  var rng = random.new(seed)
  keys = List.filled_by(rng.below(20), _ => choices[rng.below(choices.size)])

  // Here each key is drawn before the next is pressed.
  var patient = Running.start(io.read_text("services.txt"))
  _ = patient.after()
  for key in keys { _ = patient.shown.after(key) }
  patient.shown.wait(30s)

  var at = 1s, together = ""
  for key in keys {
    together.add(key)
    if rng.chance(0.2) {
      Stdin.after(at, replace(edit together, ""))
      at += [1ms, 40ms, 1s][rng.below(3)]
    }
  }

  if not together.is_empty() { Stdin.after(at, together) }
  expect rows_of(screen_of_main()) == rows_of(patient.shown.text())
}
