import system { FakeDisk }
import ./plan

with Fs, Disk, FileInfo, FileControl = FakeDisk.new()

const failure = "1970-01-01T00:00:10Z db down\n"
const recovery = "1970-01-01T00:00:30Z db up\n"

type Watcher { follower: Follower, shown: Board }

fn watch(contents: Str) -> Watcher {
  io.save("checks.log", contents)
  services = plan.parse("service s promises 99% needs db")
  Watcher {
    follower: Follower.new("checks.log"),
    shown: Board.new(services, Moment.from_seconds(100)),
  }
}

fn Watcher.seconds_down(edit self) -> Int {
  @follower.catch_up(edit @shown)
  @shown.update(@shown.now)
  @shown.accounts[0].totals.down
}

test "added lines are read once each, even if they come in pieces" {
  var watcher = watch(failure + recovery[..9])
  expect watcher.seconds_down() == 90
  io.open_to_write("checks.log").add(recovery[9..])
  expect watcher.seconds_down() == 20
  expect watcher.seconds_down() == 20
  expect watcher.shown.log.check_count == 2 and watcher.shown.log.skipped_count == 0
}

test "a file that's replaced is read from its start" {
  var watcher = watch(failure)
  expect watcher.seconds_down() == 90
  io.save("checks.log", recovery + recovery)
  expect watcher.seconds_down() == 0 and watcher.shown.log.check_count == 2
}

test "a file that's rewritten in place is read from its start, whatever its new size" {
  var watcher = watch(failure)
  expect watcher.seconds_down() == 90
  lines = each(0, 1, 2)
  file = io.open_to_write("checks.log")
  file.resize(0)
  file.add(recovery.repeat(lines))
  expect watcher.seconds_down() == 0 and watcher.shown.log.check_count == lines
}

test "a correction far from the end is seen, though the size is the same" {
  var watcher = watch(failure + recovery.repeat(500))
  expect watcher.seconds_down() == 20
  Fs.time += 1_000_000_000
  io.open_to_write("checks.log").write_at(0, "1970-01-01T00:00:25Z")
  expect watcher.seconds_down() == 5
}

test "a file that goes missing is a failure, and its checks are kept" {
  var watcher = watch(failure)
  expect watcher.seconds_down() == 90
  io.remove("checks.log")
  expect watcher.seconds_down() fails io.Error { reason: :missing, .. }
  expect watcher.shown.log.check_count == 1
}
