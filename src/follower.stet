// Follows the checks file as it grows, and starts again if it's replaced or rewritten, or if the
// services are edited.
import io
import system { Stat }
import xxh { Xxh64 }
import ./board { Board }
import ./reading
import ./service { Service }

const tail_bytes = 4096

// An edit has to show within a minute, which includes the time to read the file again.
const audit_interval = 20s

pub type Follower {
  path: Path,
  offset: Size = 0,
  tail: List<u8> = [],        // the last of the bytes before `offset`
  hash: Xxh64 = Xxh64.new(),  // of all the bytes before `offset`
  last_stat: Stat? = none,
  next_audit: MonotonicTime = MonotonicTime.distant_past(),
  is_reread_due: Bool = false,
}

pub fn Follower.new(take path: Path) -> Follower { Follower { path } }

// Feeds the board what's new. After a failure, the next call carries on where this one stopped.
//
// If the services have just been edited, `edited` has them, and the board takes them at once. They
// decide which lines count, so the file is read again from its start as soon as it can be.
pub fn Follower.catch_up(edit self, edit target: Board, take edited: List<Service>? = none) {
  // Even if it fails, an edit is applied, and nothing else changes the services.
  claim target.services == ((old edited) else old target.services)

  if edited is not none { @is_reread_due = true }

  (file, stat) = @open() catch e {
    // Until then, the board judges the new services by the checks that it has.
    if take edited is some(services) { target.set_services(services) }
    fail e
  }

  if @is_reread_due or @is_plainly_rewritten(file, stat) or @audit_finds_edit(file) {
    target.start_over(edited else target.services)
    @offset = 0
    @tail.clear()
    @hash = Xxh64.new()
    @is_reread_due = false
  }

  @last_stat = stat
  file.read_with(at: @offset, chunk => {
    target.feed(chunk)
    @offset += chunk.size
    @tail = copy concat([@tail, chunk]).last_items(tail_bytes)
    @hash.add(chunk)
  })
}

pub fn Follower.open(self) -> (io.File, Stat) {
  // A folder is refused too, since it would open, and be taken for a file that had been replaced.
  reading.refuse_other_than([:file], @path)
  file = io.open(@path)
  stat = file.stat()
  (file, stat)
}

// These signs are cheap enough to look for every time, but an edit needn't leave any of them.
fn Follower.is_plainly_rewritten(self, file: io.File, stat: Stat) -> Bool {
  before = @last_stat else return false
  if not stat.is_same_file(before) { return true }
  if stat.size == before.size and stat.modified != before.modified { return true }
  file.read_exact(@offset - @tail.size, @tail.size) != @tail
}

// When an audit is due, compares all that the board was fed with what the file holds now. That's
// many times quicker than parsing it.
fn Follower.audit_finds_edit(edit self, file: io.File) -> Bool {
  now = Clock.monotonic()
  if now < @next_audit { return false }

  var found = Xxh64.new()
  file.read_with(max_bytes: @offset, chunk => found.add(chunk))
  @next_audit = now + audit_interval
  found.digest() != @hash.digest()
}
