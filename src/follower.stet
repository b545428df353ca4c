// Follows the checks file as it grows, and starts again if it's replaced or rewritten.
import io
import system { Stat }
import ./board { Board }

const tail_bytes = 4096

// `tail` is the last of the bytes before `offset`. If they've moved, the file was rewritten.
pub type Follower { path: Path, offset: Size = 0, tail: List<u8> = [], last_stat: Stat? = none }

pub fn Follower.new(take path: Path) -> Follower { Follower { path } }

// Feeds the board what's new. After a failure, the next call carries on where this one stopped.
pub fn Follower.catch_up(edit self, edit target: Board) {
  // Opening a named pipe would freeze the screen until something wrote to it.
  if io.stat(@path) is some(found) and found.kind is not :file { fail io.error(@path, :not_file) }

  file = io.open(@path)
  stat = file.stat()
  if @is_rewritten(file, stat) {
    target.forget_checks()
    @offset = 0
    @tail.clear()
  }

  @last_stat = stat
  file.read_with(at: @offset, chunk => {
    target.feed(chunk)
    @offset += chunk.size
    @tail = copy concat([@tail, chunk]).last_items(tail_bytes)
  })
}

fn Follower.is_rewritten(self, file: io.File, stat: Stat) -> Bool {
  before = @last_stat else return false
  if not stat.is_same_file(before) { return true }
  if stat.size == before.size and stat.modified != before.modified { return true }
  file.read_exact(@offset - @tail.size, @tail.size) != @tail
}
