// Follows the checks file as it grows, and starts again if it's replaced or rewritten, or if the
// services are edited.
import io
import system { Stat }
import xxh { Xxh64 }
import ./board { Board }
import ./reading
import ./service { Service }

const tail_bytes = 4096

// An edit has to show within a minute, which includes the time to read the file again.
const audit_interval = 20s

pub type Follower {
  path: Path,
  offset: Size = 0,
  tail: List<u8> = [],        // the last of the bytes before `offset`
  hash: Xxh64 = Xxh64.new(),  // of all the bytes before `offset`
  last_stat: Stat? = none,
  next_audit: MonotonicTime = MonotonicTime.distant_past(),
  was_read_for_old_services: Bool = false,
}

pub fn Follower.new(take path: Path) -> Follower { Follower { path } }

// Feeds the board what's new. After a failure, the next call carries on where this one stopped.
pub fn Follower.catch_up(edit self, edit target: Board) {
  file = @open()
  stat = file.stat()
  if @was_read_for_old_services or @is_plainly_rewritten(file, stat) or @audit_finds_edit(file) {
    target.forget_checks()
    @offset = 0
    @tail.clear()
    @hash = Xxh64.new()
    @was_read_for_old_services = false
  }

  @last_stat = stat
  file.read_with(at: @offset, chunk => {
    target.feed(chunk)
    @offset += chunk.size
    @tail = copy concat([@tail, chunk]).last_items(tail_bytes)
    @hash.add(chunk)
  })
}

// The services decide which lines count, so the next `catch_up` starts again. For as long as the
// file can't be read, the board goes by the checks that it has.
pub fn Follower.switch_services(edit self, edit target: Board, take services: List<Service>) {
  // Forgetting first saves working out a month of figures only to throw them away. If the file
  // can't be opened, `catch_up` reports that.
  {
    _ = @open()
    target.forget_checks()
  } catch _ {}

  target.set_services(services)
  @was_read_for_old_services = true
}

pub fn Follower.open(self) -> io.File {
  // A folder is refused too, since it would open, and be taken for a file that had been replaced.
  reading.refuse_other_than([:file], @path)
  io.open(@path)
}

// These signs are cheap enough to look for every time, but an edit needn't leave any of them.
fn Follower.is_plainly_rewritten(self, file: io.File, stat: Stat) -> Bool {
  before = @last_stat else return false
  if not stat.is_same_file(before) { return true }
  if stat.size == before.size and stat.modified != before.modified { return true }
  file.read_exact(@offset - @tail.size, @tail.size) != @tail
}

// When an audit is due, compares all that the board was fed with what the file holds now. That's
// many times quicker than parsing it.
fn Follower.audit_finds_edit(edit self, file: io.File) -> Bool {
  now = Clock.monotonic()
  if now < @next_audit { return false }

  var found = Xxh64.new()
  file.read_with(max_bytes: @offset, chunk => found.add(chunk))
  @next_audit = now + audit_interval
  found.digest() != @hash.digest()
}
