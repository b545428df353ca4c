import system { FakeDisk }
import tasks
import ./plan

with Fs, Disk, FileInfo, FileControl = FakeDisk.new()

const failure = "1970-01-01T00:00:10Z db down\n"
const recovery = "1970-01-01T00:00:30Z db up\n"

// `edited` is an edit of the services that the follower hasn't been told of yet.
type Watcher { follower: Follower, shown: Board, edited: List<Service>? = none }

fn watch(contents: Str) -> Watcher {
  io.save("checks.log", contents)
  services = plan.parse("service s promises 99% needs db")
  Watcher {
    follower: Follower.new("checks.log"),
    shown: Board.new(services, Moment.from_seconds(100)),
  }
}

fn Watcher.catch_up(edit self) { @follower.catch_up(edit @shown, @edited.take()) }

fn Watcher.seconds_down(edit self) -> Int {
  @catch_up()
  @shown.update(@shown.now)
  @shown.accounts[0].totals.down
}

fn Watcher.skipped_count(self) -> Int {
  (@shown.log.unreadable_lines?.count else 0) + (@shown.log.unneeded_lines?.count else 0)
}

test "added lines are read once each, even if they come in pieces" {
  var watcher = watch(failure + recovery[..9])
  expect watcher.seconds_down() == 90
  io.open_to_write("checks.log").add(recovery[9..])
  expect watcher.seconds_down() == 20
  expect watcher.seconds_down() == 20
  expect watcher.shown.log.check_count == 2 and watcher.skipped_count() == 0
}

test "a file that's replaced is read from its start" {
  var watcher = watch(failure)
  expect watcher.seconds_down() == 90
  io.save("checks.log", recovery + recovery)
  expect watcher.seconds_down() == 0 and watcher.shown.log.check_count == 2
}

test "a file that's rewritten in place is read from its start, whatever its new size" {
  var watcher = watch(failure)
  expect watcher.seconds_down() == 90
  lines = each(0, 1, 2)
  file = io.open_to_write("checks.log")
  file.resize(0)
  file.add(recovery.repeat(lines))
  expect watcher.seconds_down() == 0 and watcher.shown.log.check_count == lines
}

test "a correction far from the end is seen, though the size is the same" {
  var watcher = watch(failure + recovery.repeat(500))
  expect watcher.seconds_down() == 20
  Fs.time += 1_000_000_000
  io.open_to_write("checks.log").write_at(0, "1970-01-01T00:00:25Z")
  expect watcher.seconds_down() == 5
}

test "a file that goes missing is a failure, and its checks are kept" {
  var watcher = watch(failure)
  expect watcher.seconds_down() == 90
  io.remove("checks.log")
  expect watcher.seconds_down() fails io.Error { reason: :missing, .. }
  expect watcher.shown.log.check_count == 1
}

test "a folder in the file's place is refused as a pipe is, before any check is forgotten" {
  var watcher = watch(failure)
  expect watcher.seconds_down() == 90
  io.remove("checks.log")
  io.make_folders("checks.log")
  expect watcher.seconds_down() fails io.Error { reason: :not_file, .. }
  expect watcher.shown.log.check_count == 1
}

type Second = Int where 0 <= it < 60
type Cut = Int where 0 <= it <= 30

type Line =
  | check(Second, Bool)
  | check_spare(Second, Bool)
  | garbled(Second, is_spare: Bool)
  | nonsense

type Change =
  | add(Line, pause_at: Cut)
  | replace(List<Line>)
  | cut_short(Cut)
  | remove
  | move_to_spare(Second?)

type Changes = List<Change> where it.size <= 12

fn Line.text(self) -> Text {
  match self {
    :check(second, is_up) =>
      "{Moment.from_seconds(second)} db {if is_up { "up" } else { "down" }}\n"
    :check_spare(second, is_up) => Line.check(second, is_up).text().replace("db", "spare")
    :garbled(second, is_spare) =>
      "{Moment.from_seconds(second)} {if is_spare { "spare" } else { "db" }} DOWN\n"
    :nonsense => "nonsense\n"
  }
}

// Edits the services to have this one change, or none.
fn Watcher.move_to_spare(edit self, second: Int?) {
  change = second.map(at => "change s at {Moment.from_seconds(at)} needs spare") else ""
  @edited = plan.parse("service s promises 99% needs db\n{change}")
}

// The board has to be the one that a restart would give.
fn Watcher.expect_as_new(edit self) {
  var fresh = Watcher {
    follower: Follower.new("checks.log"),
    shown: Board.new(@edited else @shown.services, @shown.now),
  }

  expect @seconds_down() == fresh.seconds_down()
  expect @shown.accounts[0].timeline.spans == fresh.shown.accounts[0].timeline.spans
  (log, fresh_log) = (@shown.log, fresh.shown.log)
  expect log.check_count == fresh_log.check_count and @shown.coverage() == fresh.shown.coverage()
  expect log.unreadable_lines == fresh_log.unreadable_lines
  expect log.unneeded_lines == fresh_log.unneeded_lines
}

test "the figures are those of what the file holds, however it came to hold it" (changes: Changes) {
  var watcher = watch(failure)
  for change in changes {
    file = io.open_to_write("checks.log")
    match change {
      :add(line, pause_at) => {
        text = line.text()
        file.add(text[..min(pause_at, text.size)])
        watcher.expect_as_new()
        file.add(text[min(pause_at, text.size)..])
      }
      :replace(lines) => io.save("checks.log", lines.map(line => line.text()).join(""))
      :cut_short(count) => file.resize(max(file.size() - count, 0))
      :move_to_spare(second) => watcher.move_to_spare(second)
      :remove => {
        io.remove("checks.log")
        expect watcher.seconds_down() fails io.Error { reason: :missing, .. }
        continue
      }
    }

    watcher.expect_as_new()
  }
}

test "a read that fails partway loses no check, and repeats none" {
  var watcher = watch(failure)
  expect watcher.seconds_down() == 90
  is_replaced = each(false, true)
  more = recovery.repeat(5000)  // This takes several reads.
  if is_replaced { io.save("checks.log", more) } else { io.open_to_write("checks.log").add(more) }
  simulate(() => {
    watcher.catch_up() catch _ {}
  })

  expect watcher.seconds_down() == if is_replaced { 0 } else { 20 }
  expect watcher.shown.log.check_count == if is_replaced { 5000 } else { 5001 }
  expect watcher.skipped_count() == 0
}

test "a file that's replaced is read again, even if only its start is different" {
  var watcher = watch(failure + recovery.repeat(500))
  expect watcher.seconds_down() == 20
  io.save("checks.log", "1970-01-01T00:00:25Z db down\n" + recovery.repeat(501))
  expect watcher.seconds_down() == 5
}

test "a correction within the last 4 KB is seen, though lines were added too" {
  // The correction is 4,079 bytes from the end.
  var watcher = watch(recovery + failure + recovery.repeat(150))
  expect watcher.seconds_down() == 20
  file = io.open_to_write("checks.log")
  file.write_at(recovery.size, "1970-01-01T00:00:25Z")
  file.add(recovery)
  expect watcher.seconds_down() == 5
}

// Looks at the file twice a second, as the program does.
fn Watcher.run_for(edit self, length: Duration, adding: Str) {
  for _ in 0..length.ms() / 500 {
    if not adding.is_empty() { io.open_to_write("checks.log").add(adding) }
    _ = tasks.sleep(500ms)
    _ = @seconds_down()
  }
}

test "a false alarm that's corrected in place is gone within a minute, while the file grows" {
  var watcher = watch(failure + recovery.repeat(500))
  expect watcher.seconds_down() == 20
  file = io.open_to_write("checks.log")
  file.write_at(0, failure.replace("down", "up  "))
  watcher.run_for(1m, adding: recovery.repeat(5))
  expect watcher.seconds_down() == 0 and watcher.shown.log.check_count == 1101
}

type Edit = flip | spoil | insert | delete

// Sixty of these take several reads. They're all as long, so an edit can move the lines after it
// and leave the end of the file looking the same.
fn padded_check(second: Int, is_up: Bool) -> Text {
  Line.check(second, is_up).text().trim_end().pad_end(2500) + "\n"
}

fn edit_in_place(change: Edit, at: Size) {
  var lines = io.read_text("checks.log").lines().map(line => "{line}\n")
  match change {
    :flip => lines[at] = padded_check(at, not lines[at].contains("up"))
    :spoil => lines[at] = "x{lines[at][1..]}"
    :insert => lines.insert(at, padded_check(at, not lines[at].contains("up")))
    :delete => _ = lines.remove(at)
  }

  (file, text) = (io.open_to_write("checks.log"), lines.join(""))
  file.write_at(0, text)
  file.resize(text.size)
}

test "a minute after any edit, anywhere, the board is the one that a restart would give" {
  (change, at) = (each(Edit.all), each(0, 30, 57))
  adding = each("", "# The file is growing.\n", padded_check(59, true))
  keeps_time = each(false, true)  // Some ways of writing a file leave its time as it was.
  var watcher = watch(List.filled_by(60, second => padded_check(second, second % 3 > 0)).join(""))
  _ = watcher.seconds_down()
  for round, pause in [0s, 17s] {
    watcher.run_for(pause, adding)
    if not keeps_time { Fs.time += 1_000_000_000 }
    edit_in_place(change, at + round)
    watcher.run_for(1m, adding)
    watcher.expect_as_new()
  }
}

test "a file that only grows is never parsed again" {
  var watcher = watch(failure.repeat(5000))
  _ = watcher.seconds_down()
  watcher.shown.feed(recovery)  // This isn't in the file, so starting again would lose it.
  watcher.run_for(1m, adding: each("", failure, failure[..9]))
  expect watcher.seconds_down() == 20
}

test "an audit that fails partway doesn't lose the edit" {
  var watcher = watch(failure + recovery.repeat(5000))
  expect watcher.seconds_down() == 20
  io.open_to_write("checks.log").write_at(0, failure.replace("down", "up  "))
  _ = tasks.sleep(1m)
  simulate(() => {
    watcher.catch_up() catch _ {}
  })

  expect watcher.seconds_down() == 0 and watcher.shown.log.check_count == 5001
}

const spare_failure = "1970-01-01T00:00:50Z spare down\n"

test "checks count once their part is needed, and are skipped once it isn't" {
  var watcher = watch(failure + recovery + spare_failure)
  expect watcher.seconds_down() == 20 and watcher.skipped_count() == 1
  watcher.move_to_spare(60)
  expect watcher.seconds_down() == 60 and watcher.skipped_count() == 0
  watcher.move_to_spare(none)
  expect watcher.seconds_down() == 20 and watcher.skipped_count() == 1
}

test "services that are edited while the checks can't be read apply to the checks read so far" {
  var watcher = watch(failure + spare_failure)
  expect watcher.seconds_down() == 90
  io.rename("checks.log", "away.log")
  watcher.move_to_spare(60)
  expect watcher.seconds_down() fails io.Error { reason: :missing, .. }
  expect watcher.shown.accounts[0].totals.down == 50
  io.rename("away.log", "checks.log")
  expect watcher.seconds_down() == 90 and watcher.skipped_count() == 0
}

test "failures while the services are switched lose no check for good, and repeat none" {
  var watcher = watch(failure + recovery.repeat(5000) + spare_failure)
  expect watcher.seconds_down() == 20
  simulate(() => {
    watcher.move_to_spare(60)
    watcher.catch_up() catch _ {}
  })

  expect watcher.seconds_down() == 60 and watcher.shown.log.check_count == 5002
}
