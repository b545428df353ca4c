// Keeps the app in step with its two files and the clock.
import ./app { App }
import ./follower { Follower }
import ./plan_file { PlanFile }
import ./reading

pub data Sources { services_file: PlanFile, checks: Follower }

// If the checks can't be read, the wall stays up, and those that it has age into unknown time.
pub fn Sources.refresh(edit self, edit state: App) {
  var edited = @services_file.edited()
  if edited == state.board.services { edited = none }  // Only a comment or the layout was edited.
  state.plan_problem = @services_file.problem

  var read_problem: Text? = none
  state.change_board((edit shown) => {
    @checks.catch_up(edit shown, edited.take()) catch e { read_problem = reading.warning_for(e) }
  })

  state.read_problem = read_problem
  state.change_board((edit shown) => shown.update(Clock.now()))
}
