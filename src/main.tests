// These tests run the real main on a fake terminal. Time is simulated, so waiting takes no time.
import random
import sockets { FakeSignals }
import system { FakeDisk, FakeEnv, FakeLog, FakeStdin, FakeStdout }
import tasks
import unix { FakeTerminal }
import extra/tui
import ./december
import ./screen { Screen, down, has_row, left, right, up }

fn disk_with_files() -> FakeDisk {
  var disk = FakeDisk.new()
  disk.files["services.txt"] = copy "service shop promises 99% needs db".bytes
  disk.files["checks.log"] = []
  disk
}

with Env = FakeEnv { vars: Map(), arguments: ["services.txt", "checks.log"] },
  Fs, Disk, FileInfo, FileControl = disk_with_files(),
  Log = FakeLog.new(),
  Signals = FakeSignals.new(),
  Stdin = FakeStdin { input: [], stays_open: true },
  Stdout, Console = FakeStdout.new(),
  Terminal = FakeTerminal.new()

test "q quits, and the terminal is put back" {
  // If the q were lost, the program would rightly keep running.
  run_as_written()
  Stdin.after(2s, "q")
  expect main() == 0 and Terminal.mode is :normal
  expect Stdout.out.contains("shop")
}

test "the wall outlasts a missing checks file, and reads the new one" {
  run_as_written()
  Stdin.after(5s, "q")
  (code, _) = tasks.all(
    () => main(),
    () => {
      _ = tasks.sleep(1s)
      io.remove("checks.log")
      _ = tasks.sleep(1s)
      expect Stdout.out.contains("Can't read the checks") and not Stdout.out.contains("● down")
      io.save("checks.log", "{Clock.now()} db down\n")
    },
  )
  expect code == 0 and Stdout.out.contains("● down")
}

test "the program doesn't start without both files" {
  name = each("services.txt", "checks.log")
  io.remove("./{name}")
  expect main() == 1 and Log.lines.any(line => line.contains(name))
}

test "a mistake in the services is reported with its line" {
  io.save("services.txt", "\nservice shop")
  expect main() == 1 and Log.lines == ["uptime: services.txt: line 2: expected `promises`"]
}

test "a change, a launch or a retirement that clashes with another is reported with its line" {
  statements = each(
    "change shop at 2026-12-15T00:00:00Z needs a\nchange shop at 2026-12-15T01:00:00+01:00 needs b",
    "launch shop at 2026-12-10T00:00:00Z\nlaunch shop at 2026-12-11T00:00:00Z",
    "launch shop at 2026-12-10T00:00:00Z\nretire shop at 2026-12-10T00:00:00Z",
  )
  io.save("services.txt", "service shop promises 99.9% needs db\n{statements}")
  expect main() == 1 and Log.lines.any(line => line.starts_with("uptime: services.txt: line 3: "))
}

test "Ctrl-C isn't a success" {
  run_as_written()
  Stdin.after(1s, "\x03")
  expect main() == 130
}

test "the terminal is put back after SIGTERM" {
  run_as_written()  // If the signal were lost, the program would rightly keep running.
  Signals.after(1s, :term)
  _ = main()
  expect Terminal.mode is :normal and Signals.exit_signal == :term
}

test "the program reports that there's no terminal" {
  Terminal.attached = false
  expect main() == 1 and Log.lines.any(line => line.contains("can't use the terminal"))
}

test "an edit of the services shows within five seconds, as does a mistake in them" {
  run_as_written()
  Stdin.after(12s, "q")
  (code, _) = tasks.all(
    () => main(),
    () => {
      _ = tasks.sleep(1s)
      io.save("services.txt", "service admin promises 99% needs db")
      _ = tasks.sleep(5s)
      expect Stdout.out.contains("admin") and not Stdout.out.contains("not applied")
      io.save("services.txt", "service")
      _ = tasks.sleep(5s)
      expect Stdout.out.contains("Services file not applied: line 1: expected a name")
    },
  )
  expect code == 0
}

// The program on the files as they are. A test's clock starts on 1 March 2027.
type Running { shown: Screen, services_file: PlanFile, checks: Follower }

fn Running.start(services_text: Str, take checks_path: Path = "checks.log") -> Running {
  io.save("services.txt", services_text)
  (services_file, services) = PlanFile.open("services.txt")
  shown = Screen.of(Board.new(services, Clock.now()), (80, 24))
  Running { shown, services_file, checks: Follower.new(checks_path) }
}

fn Running.after(edit self, keys: Str = "") -> Text {
  refresh(edit @shown.state, edit @services_file, edit @checks)
  @shown.after(keys)
}

fn Running.after_saving(edit self, services_text: Str) -> Text {
  io.save("services.txt", services_text)
  @after()
}

const shop = "service shop promises 99.9% needs db\n"
const to_december = left.repeat(3)

test "the warning that the checks can't be read goes once they can" {
  var running = Running.start(shop)
  io.remove("checks.log")
  expect running.after().contains("Can't read the checks")
  io.save("checks.log", "")
  expect not running.after().contains("Can't read the checks")
}

test "the warning says why the checks can't be read, however long their path is" {
  var running = Running.start(shop, "./{"c".repeat(each(1, 50, 200))}")
  expect has_row(running.after(), ["Can't read the checks", "no such file or folder"])
}

fn missing_history_row(text: Str) -> Text? {
  row = try text.lines().first_where(it => it.contains("Checks begin") or it.contains("No checks"))
  "{row.trim()}"
}

// December is on show, and it has to be the same after a restart.
fn expect_warning(edit running: Running, expected: Text?) {
  var restarted = Running.start(shop)
  expect missing_history_row(running.after()) == expected
  expect missing_history_row(restarted.after(to_december)) == expected
}

test "rotating the checks file brings a warning, which goes once the history is back" {
  var running = Running.start(shop)
  _ = running.after(to_december)
  io.save("checks.log", "2026-12-01T00:00:00Z db up\n")
  expect_warning(edit running, none)

  io.save("checks.log", "2026-12-20T08:00:00Z db up\n")
  expect_warning(edit running, "Checks begin 2026-12-20 08:00:00 UTC. Earlier time is unknown.")
  _ = running.after(right)
  expect missing_history_row(running.after()) is none
  _ = running.after(left)

  io.append_lines("checks.log", "2026-12-01T00:05:01Z db up\n")
  expect_warning(edit running, "Checks begin 2026-12-01 00:05:01 UTC. Earlier time is unknown.")
  io.append_lines("checks.log", "2026-12-01T00:05:00Z db up\n")
  expect_warning(edit running, none)

  io.save("checks.log", "")
  expect_warning(edit running, "No checks yet.")
}

test "a change that's added shows on the same page, and stays after a mistake in the services" {
  io.save("checks.log", december.checks_file(["db", "db2"], december.db_is_replaced()))
  var running = Running.start(shop)
  before = running.after(to_december + "\r")
  expect before.contains("unknown 16d 23h 56m 00s") and before.contains("24,480 lines skipped")

  changed = "{shop}change shop at 2026-12-15T00:00:00Z needs db2\n"
  good = running.after_saving(changed)
  expect good.contains("December 2026") and good.contains("Outages (1)")
  expect good.contains("down 1h 00m 00s · planned 0s · unknown 0s") and not good.contains("skipped")
  expect has_row(good, ["99.9% broken", " 15m 22s over"]) and good.contains("needs db2\n")

  bad = running.after_saving("{changed}retire shpo at 2027-03-01T00:00:00Z\n")
  expect bad.contains("Services file not applied: line 3: there's no service named shpo\n")
  expect bad.lines()[..15] == good.lines()[..15] and running.after() == bad
  expect running.after_saving(changed) == good
}

test "the last good services are kept while the file can't be read" {
  var running = Running.start(shop)
  good = running.after()
  io.remove("services.txt")
  reason = each("no such file or folder", "UTF-8", "it describes no service", "it's a folder")
  match reason {
    "UTF-8" => io.save("services.txt", [u8(0xff)])
    "it describes no service" => io.save("services.txt", "")
    "it's a folder" => io.make_folders("services.txt")
    else => {}
  }

  bad = running.after()
  expect has_row(bad, ["Services file not applied: ", reason]) and bad.contains("▶ shop")
  io.remove("services.txt")
  expect running.after_saving(shop) == good
}

test "an edit of the services is seen though it leaves the file's size and time as they were" {
  var running = Running.start(shop)
  _ = running.after()
  io.open_to_write("services.txt").write_at(0, shop.replace("99.9", "99.5"))
  expect running.after().contains("99.5% in doubt")
}

test "the selection follows its service through an edit, or else goes to the wall's first" {
  others = List.filled_by(20, index => "service s{index} promises 99% needs a\n").join("")
  var running = Running.start(shop)
  _ = running.after("d")
  expect running.after_saving(others + shop).contains("needs db\n")
  expect running.after("\x1b").contains("▶ shop")
  expect running.after_saving(shop + others).contains("▶ shop")
  expect running.after_saving(others + shop).contains("▶ shop")
  _ = running.after(each("", "d", "u"))
  gone = each("", "{shop}retire shop at 2027-01-01T00:00:00Z")
  expect running.after_saving(others + gone).contains("▶ s0 ")
  expect running.after_saving(shop + others).contains("▶ s0 ")
}

test "the availability follows an edit of the promise, or of the time in service" {
  io.save("checks.log", "2027-02-28T23:57:00Z db down\n2027-02-28T23:58:00Z db up\n")
  var running = Running.start("{shop}launch shop at 2027-02-28T23:57:00Z")
  expect running.after(left).contains(" 66.666% available\n")
  edited = "{shop.replace("99.9", "99.99990")}launch shop at 2027-02-28T23:57:30Z"
  expect running.after_saving(edited).contains(" 80.0000% available\n")
}

test "a printer's lines don't mask an unreadable one, which can be corrected in place" {
  good = december.checks_file(["db", "printer"], [])
  io.save("checks.log", good.replace("02T10:00:00.000Z db up", "02T10:00:00Z db DOWN"))
  var running = Running.start(shop)
  before = running.after(to_december)
  printer = " 44,640 lines skipped. Line 89280: no service needs that part\n"
  expect before.contains("\n 1 line skipped. Line 4081: expected up or down\n{printer}")
  expect before.contains("down 0s · planned 0s · unknown 1m 00s")

  at = io.read("checks.log").find_bytes("DOWN") else panic("it was saved")
  io.open_to_write("checks.log").write_at(at, "down")
  _ = tasks.sleep(59s)
  after = running.after()
  expect after.contains("down 1m 00s · planned 0s · unknown 0s · 99.997% available\n")
  expect after.contains(printer) and after.count("skipped") == 1
}

// The first service has an outage of several stages, and each has outages and unknown time.
fn save_two_services() {
  io.save(
    "services.txt",
    """
      trust checks for 1h
      service first promises 99% needs a and b and c and d
      service second promises 99% needs e
      """,
  )
  var checks = ""
  for day in ["02-27", "02-28", "03-01"] {
    for minute in 0..20 {
      part = ["a", "b", "c", "d", "e"][minute % 5]
      result = if minute < 10 { "down" } else { "up" }
      checks.add("2027-{day}T00:{minute.zero_pad(2)}:00Z {part} {result}\n")
    }
  }

  io.save("checks.log", checks)
  _ = tasks.sleep(2h)
}

// Runs the program for a little over half a minute, and returns what's then on its terminal.
fn screen_of_main() -> Text {
  Stdin.after(31s, "q")
  (code, text) = tasks.all(
    () => main(),
    () => {
      _ = tasks.sleep(30250ms)
      var pane = tui.Pane.new(80, 24, 0)
      _ = pane.push(Stdout.out)
      pane.frame(0).text()
    },
  )
  expect code == 0
  text
}

test "Esc, Down and Enter open the next service's outages, though they arrive together" {
  run_as_written()
  save_two_services()
  Stdin.after(1s, "\r")
  Stdin.after(2s, "\x1b{down}\r")
  text = screen_of_main()
  expect text.contains("  second  ●") and text.contains("Enough to cause it: e")
}

test "Esc and q quit, though they arrive together" {
  run_as_written()
  Stdin.after(1s, "\r")
  Stdin.after(2s, "\x1bq")
  Stdin.after(3s, "\x03")
  expect main() == 0
}

fn rows_of(text: Str) -> List<Text> { text.lines().map(row => "{row.trim_end()}") }

test "any keys lead to the same screen, however close together they arrive" (seed: Int) {
  run_as_written()
  save_two_services()
  choices = ["\r", "d", "u", "\t", "\x1b", "\x1b", up, down, down, left, right]
  var rng = random.new(seed)
  keys = List.filled_by(rng.below(20), _ => choices[rng.below(choices.size)])

  // Here each key is drawn before the next is pressed.
  var patient = Running.start(io.read_text("services.txt"))
  _ = patient.after()
  for key in keys { _ = patient.shown.after(key) }
  patient.shown.wait(30s)

  var at = 1s, together = ""
  for key in keys {
    together.add(key)
    if rng.chance(0.2) {
      Stdin.after(at, replace(edit together, ""))
      at += [1ms, 40ms, 1s][rng.below(3)]
    }
  }

  if not together.is_empty() { Stdin.after(at, together) }
  expect rows_of(screen_of_main()) == rows_of(patient.shown.text())
}
