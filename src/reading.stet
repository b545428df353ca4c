// What's common to following the services file and the checks file.
import io
import system { FileKind }

// It's false if there's nothing at the path.
pub fn is_other_than(kinds: [FileKind], path: Path) -> Bool {
  io.stat(path) is some(found) and not kinds.has(found.kind)
}

// Call this before each read, since a named pipe would freeze the screen until something wrote
// to it.
pub fn refuse_other_than(kinds: [FileKind], path: Path) {
  if is_other_than(kinds, path) { fail io.error(path, :not_file) }
}

// For the foot of the screen. The path is last, since it may not fit.
pub fn warning_for(problem: io.Error) -> Text { "{problem.reason} ({problem.path})" }
