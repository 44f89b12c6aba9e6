// The findings that the board shows.
import server/backend { User }
import ./access
import ./findings { Survey, Suspect }
import ./state { State }
import ./swaps { Swap }

// There's a swap for each toss-up. It has no runs for someone who may not see them.
pub data Findings { suspects: List<Suspect>, swaps: List<Swap> }

export query current(user: User, db: State) -> Findings {
  survey = Survey(db)
  var planned = swaps.plan(survey)
  if not access.may(user.role, :see_swaps) {
    planned = planned.map(swap => Swap { ..swap, runs: [] })
  }

  Findings { suspects: survey.suspects(), swaps: planned }
}
