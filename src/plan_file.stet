// Watches the services file for edits.
import io
import system { FileKind }
import ./plan
import ./reading
import ./service { Service }

// A folder is left for the read to refuse, which says that it's a folder.
const not_pipes: [FileKind; 2] = [:file, :folder]

pub type PlanFile {
  path: Path,
  is_pipe: Bool,                       // if so, it could only be read once
  last_text: Text?,                    // what it held when it was last looked at
  pub readonly problem: Text? = none,  // why what it holds now can't be applied
}

pub fn PlanFile.open(take path: Path) -> (PlanFile, List<Service>) {
  is_pipe = reading.is_other_than(not_pipes, path)
  text = io.read_text(path)
  services = plan.parse(text)
  (PlanFile { path, is_pipe, last_text: text }, services)
}

// Returns the services if the file has been edited, and has no mistake. It compares all the text,
// since an edit needn't change the file's size or its time.
pub fn PlanFile.edited(edit self) -> List<Service>? {
  if @is_pipe { return none }
  text = @read() catch e {
    @last_text = none
    @problem = reading.warning_for(e)
    return none
  }

  if text == @last_text { return none }
  @last_text = text
  @problem = none
  plan.parse(text) catch e {
    @problem = e.text()
    none
  }
}

fn PlanFile.read(self) -> Text {
  reading.refuse_other_than(not_pipes, @path)
  io.read_text(@path)
}
