// The findings that the board shows.
import server/backend { User }
import ./findings { Survey, Suspect, TossUp }
import ./state { State }

pub data Findings { suspects: List<Suspect>, toss_ups: List<TossUp> }

export query current(_: User, db: State) -> Findings {
  survey = Survey(db)
  Findings { suspects: survey.suspects(), toss_ups: survey.toss_ups() }
}
