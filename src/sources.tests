// What a running board shows as its two files are edited, lost and put back.
import io
import system { FakeDisk }
import tasks
import ./december
import ./running { Running }
import ./screen { has_row, left, right }

fn disk_with_no_checks() -> FakeDisk {
  var disk = FakeDisk.new()
  disk.files["checks.log"] = []
  disk
}

with Fs, Disk, FileInfo, FileControl = disk_with_no_checks()

const shop = "service shop promises 99.9% needs db\n"
const to_december = left.repeat(3)

test "the warning that the checks can't be read goes once they can" {
  var running = Running.start(shop)
  io.remove("checks.log")
  expect running.after().contains("Can't read the checks")
  io.save("checks.log", "")
  expect not running.after().contains("Can't read the checks")
}

test "the warning says why the checks can't be read, however long their path is" {
  var running = Running.start(shop, "./{"c".repeat(each(1, 50, 200))}")
  expect has_row(running.after(), ["Can't read the checks", "no such file or folder"])
}

fn missing_history_row(text: Str) -> Text? {
  row = try text.lines().first_where(it => it.contains("Checks begin") or it.contains("No checks"))
  "{row.trim()}"
}

// December is on show, and it has to be the same after a restart.
fn expect_warning(edit running: Running, expected: Text?) {
  var restarted = Running.start(shop)
  expect missing_history_row(running.after()) == expected
  expect missing_history_row(restarted.after(to_december)) == expected
}

test "rotating the checks file brings a warning, which goes once the history is back" {
  var running = Running.start(shop)
  _ = running.after(to_december)
  io.save("checks.log", "2026-12-01T00:00:00Z db up\n")
  expect_warning(edit running, none)

  io.save("checks.log", "2026-12-20T08:00:00Z db up\n")
  expect_warning(edit running, "Checks begin 2026-12-20 08:00:00 UTC. Earlier time is unknown.")
  _ = running.after(right)
  expect missing_history_row(running.after()) is none
  _ = running.after(left)

  io.append_lines("checks.log", "2026-12-01T00:05:01Z db up\n")
  expect_warning(edit running, "Checks begin 2026-12-01 00:05:01 UTC. Earlier time is unknown.")
  io.append_lines("checks.log", "2026-12-01T00:05:00Z db up\n")
  expect_warning(edit running, none)

  io.save("checks.log", "")
  expect_warning(edit running, "No checks yet.")
}

test "a change that's added shows on the same page, and stays after a mistake in the services" {
  io.save("checks.log", december.checks_file(["db", "db2"], december.db_is_replaced()))
  var running = Running.start(shop)
  before = running.after(to_december + "\r")
  expect before.contains("unknown 16d 23h 56m 00s") and before.contains("24,480 lines skipped")

  changed = "{shop}change shop at 2026-12-15T00:00:00Z needs db2\n"
  good = running.after_saving(changed)
  expect good.contains("December 2026") and good.contains("Outages (1)")
  expect good.contains("down 1h 00m 00s · planned 0s · unknown 0s") and not good.contains("skipped")
  expect has_row(good, ["99.9% broken", " 15m 22s over"]) and good.contains("needs db2\n")

  bad = running.after_saving("{changed}retire shpo at 2027-03-01T00:00:00Z\n")
  expect bad.contains("Services file not applied: line 3: there's no service named shpo\n")
  expect bad.lines()[..15] == good.lines()[..15] and running.after() == bad
  expect running.after_saving(changed) == good
}

test "the last good services are kept while the file can't be read" {
  var running = Running.start(shop)
  good = running.after()
  io.remove("services.txt")
  reason = each("no such file or folder", "UTF-8", "it describes no service", "it's a folder")
  match reason {
    "UTF-8" => io.save("services.txt", [u8(0xff)])
    "it describes no service" => io.save("services.txt", "")
    "it's a folder" => io.make_folders("services.txt")
    else => {}
  }

  bad = running.after()
  expect has_row(bad, ["Services file not applied: ", reason]) and bad.contains("▶ shop")
  io.remove("services.txt")
  expect running.after_saving(shop) == good
}

test "an edit of the services is seen though it leaves the file's size and time as they were" {
  var running = Running.start(shop)
  _ = running.after()
  io.open_to_write("services.txt").write_at(0, shop.replace("99.9", "99.5"))
  expect running.after().contains("99.5% in doubt")
}

test "the selection follows its service through an edit, or else goes to the wall's first" {
  others = List.filled_by(20, index => "service s{index} promises 99% needs a\n").join("")
  var running = Running.start(shop)
  _ = running.after("d")
  expect running.after_saving(others + shop).contains("needs db\n")
  expect running.after("\x1b").contains("▶ shop")
  expect running.after_saving(shop + others).contains("▶ shop")
  expect running.after_saving(others + shop).contains("▶ shop")
  _ = running.after(each("", "d", "u"))
  gone = each("", "{shop}retire shop at 2027-01-01T00:00:00Z")
  expect running.after_saving(others + gone).contains("▶ s0 ")
  expect running.after_saving(shop + others).contains("▶ s0 ")
}

test "the availability follows an edit of the promise, or of the time in service" {
  io.save("checks.log", "2027-02-28T23:57:00Z db down\n2027-02-28T23:58:00Z db up\n")
  var running = Running.start("{shop}launch shop at 2027-02-28T23:57:00Z")
  expect running.after(left).contains(" 66.666% available\n")
  edited = "{shop.replace("99.9", "99.99990")}launch shop at 2027-02-28T23:57:30Z"
  expect running.after_saving(edited).contains(" 80.0000% available\n")
}

test "a printer's lines don't mask an unreadable one, which can be corrected in place" {
  good = december.checks_file(["db", "printer"], [])
  io.save("checks.log", good.replace("02T10:00:00.000Z db up", "02T10:00:00Z db DOWN"))
  var running = Running.start(shop)
  before = running.after(to_december)
  printer = " 44,640 lines skipped. Line 89280: no service needs that part\n"
  expect before.contains("\n 1 line skipped. Line 4081: expected up or down\n{printer}")
  expect before.contains("down 0s · planned 0s · unknown 1m 00s")

  at = io.read("checks.log").find_bytes("DOWN") else panic("it was saved")
  io.open_to_write("checks.log").write_at(at, "down")
  _ = tasks.sleep(59s)
  after = running.after()
  expect after.contains("down 1m 00s · planned 0s · unknown 0s · 99.997% available\n")
  expect after.contains(printer) and after.count("skipped") == 1
}
