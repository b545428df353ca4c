// The board, and where the user is in it.
import ./board { Board }

pub data App {
  board: Board,
  selected_service: Size = 0,
  read_problem: Text? = none,  // why the checks file can't be read just now
}
