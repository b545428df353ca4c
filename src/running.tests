// The program on the files of a test's fake disk, with no terminal and no waiting. A test's clock
// starts on 1 March 2027.
import io
import ./board { Board }
import ./follower { Follower }
import ./plan_file { PlanFile }
import ./screen { Screen }
import ./sources { Sources }

pub type Running { pub shown: Screen, files: Sources }

pub fn Running.start(services_text: Str, take checks_path: Path = "checks.log") -> Running {
  io.save("services.txt", services_text)
  (services_file, services) = PlanFile.open("services.txt")
  shown = Screen.of(Board.new(services, Clock.now()), (80, 24))
  Running { shown, files: Sources { services_file, checks: Follower.new(checks_path) } }
}

// Looks at the files, and then presses the keys.
pub fn Running.after(edit self, keys: Str = "") -> Text {
  @files.refresh(edit @shown.state)
  @shown.after(keys)
}

pub fn Running.after_saving(edit self, services_text: Str) -> Text {
  io.save("services.txt", services_text)
  @after()
}
