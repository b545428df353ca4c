// The board, and where the user is in it.
import ./board { Board }

pub type Page = wall | days | outages | unknown_time

pub data App {
  board: Board,
  page: Page = :wall,
  selected_service: Size = 0,  // among the board's accounts

  // An outage is selected by its time, since new checks can change its position in the list.
  selected_second: Int? = none,
  read_problem: Text? = none,  // why the checks file can't be read just now
  plan_problem: Text? = none,  // why the services file isn't applied just now
}

// The other pages are about the selected service, so with none there's only the wall.
pub fn App.open(edit self, page: Page) {
  if @board.accounts.is_empty() and page is not :wall { return }
  if page != @page { @selected_second = none }
  @page = page
}

pub fn App.turn_month(edit self, months: Int) {
  before = @board.month
  @change_board((edit shown) => shown.turn_month(months))
  if @board.month != before { @selected_second = none }
}

// Whatever can change which services are on the wall goes through here, even the clock, so that the
// selection follows its service's name.
pub fn App.change_board(edit self, change: fn(edit Board)) {
  spec before = (old @board).accounts.get(old @selected_service)?.service.name
  claim if any shown in @board.accounts { shown.service.name == before } {
    @board.accounts.get(@selected_service)?.service.name == before and @page == old @page
  } else {
    @selected_service == 0 and @page == :wall
  }

  name = copy @board.accounts.get(@selected_service)?.service.name
  change(edit @board)
  found = @board.accounts.find_where(shown => shown.service.name == name)
  @selected_service = found else 0
  if found is none { @open(:wall) }
}
