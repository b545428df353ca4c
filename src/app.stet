// The board, and where the user is in it.
import ./board { Board }

pub type Page = wall | days | outages | unknown_time

pub data App {
  board: Board,
  page: Page = :wall,
  selected_service: Size = 0,

  // An outage is selected by its time, since new checks can change its position in the list.
  selected_second: Int? = none,
  read_problem: Text? = none,  // why the checks file can't be read just now
}

pub fn App.open(edit self, page: Page) {
  if page != @page { @selected_second = none }
  @page = page
}

pub fn App.turn_month(edit self, months: Int) {
  before = @board.month
  @board.turn_month(months)
  if @board.month != before { @selected_second = none }
}
