// Proves that the trip log doesn't give away a hidden note or name by its search, its order, its
// total or a refusal. Nothing calls this code. The driver's id is in the trip's own row, where such
// a proof can't follow it, so access.tests covers that.
import calls
import error
import extra/data_table { Query, ServerPage }
import server/backend { User }
import server/private_rows { Private }
import ../share/terms { Note }
import ./roles { Role }
import ./state { State, UserName }
import ./trip_log { LoggedTrip, Scope }

type Outcome = replied(ServerPage<LoggedTrip>) | refused(calls.CallError) | failed(error.Error)

fn outcome_of(user: User, db: State, scope: Scope, query: Query) -> Outcome {
  :replied(trip_log.page(user, db, scope, query) catch failure {
    return match failure {
      calls.CallError(it) => :refused(it)
      error.Error(it) => :failed(it)
    }
  })
}

fn is_outsider(user: User, author_id: Str) -> Bool {
  user.role == Role.driver.rank() and user.id != author_id
}

// Adding, changing or removing someone else's note makes no difference to a driver's reply.
pub fn a_hidden_note_changes_no_reply(
  edit db: State,
  user: User,
  scope: Scope,
  query: Query,
  trip_id: Str,
  other: Private<Note>,
) -> ProofOnly<Bool> fails nothing {
  claim result

  if not is_outsider(user, other.owner) or db.notes.get(trip_id)?.owner == user.id {
    return proof_only(true)
  }

  before = outcome_of(user, db, scope, query)
  db.notes.put(trip_id, other)
  after = outcome_of(user, db, scope, query)
  proof_only(identical(before, after))
}

// Nor does someone else's name.
pub fn a_hidden_name_changes_no_reply(
  edit db: State,
  user: User,
  scope: Scope,
  query: Query,
  driver_id: Str,
  other: UserName,
) -> ProofOnly<Bool> fails nothing {
  claim result

  if not is_outsider(user, driver_id) { return proof_only(true) }

  before = outcome_of(user, db, scope, query)
  db.names.put(driver_id, other)
  after = outcome_of(user, db, scope, query)
  proof_only(identical(before, after))
}
