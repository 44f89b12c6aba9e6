// Who may see and do what. Queries and mutations ask here, and don't test the user themselves.

import calls
import server/backend { User }
import server/private_rows
import ./records { Trip }
import ./roles
import ./roles { Role }
import ./state { State }

// What only some roles may do.
pub table Action     | refusal: Str {
  record_repairs     | "Only a mechanic can record a repair or take one back."
  change_units       | "Only a mechanic or a manager can change the list of units."
  see_swaps          | "Only a mechanic or a manager can see suggested swaps."
  read_reports       | "Only a mechanic or a manager can read someone else's report."
  take_back_any_trip | "Only its driver or a manager can take a trip back."
  manage_people      | "Only a manager can change people's accounts."
}

// The first row that matches wins.
table role_may(role: Role, action: Action) -> Bool {
  :mechanic             | :record_repairs     => true
  :mechanic or :manager | :change_units       => true
  :mechanic or :manager | :see_swaps          => true
  :mechanic or :manager | :read_reports       => true
  :manager              | :take_back_any_trip => true
  :manager              | :manage_people      => true
  _                     | _                   => false
}

pub fn may(rank: Int, action: Action) -> Bool { role_may(roles.with_rank(rank), action) }

pub fn permit(rank: Int, action: Action) {
  if not may(rank, action) { fail calls.forbidden(action.refusal) }
}

// ## Trips

pub fn may_take_back(user_id: Str, rank: Int, trip: Trip) -> Bool {
  trip.driver_id == user_id or may(rank, :take_back_any_trip)
}

// Who drove a trip, and what they wrote, are hidden from everyone else but mechanics and managers.
pub spec fn is_hidden_from(user: User, driver_id: Str) -> Bool {
  user.id != driver_id and user.role != Role.mechanic.rank() and user.role != Role.manager.rank()
}

fn may_read_report(user: User, driver_id: Str) -> Bool {
  claim result == (driver_id == user.id or roles.with_rank(user.role) != :driver)

  driver_id == user.id or may(user.role, :read_reports)
}

pub fn driver_name(db: State, user: User, trip: Trip) -> Text? {
  claim result
    == if is_hidden_from(user, trip.driver_id) { none } else { db.names.row(trip.driver_id) }

  if may_read_report(user, trip.driver_id) { db.names.get(trip.driver_id) } else { none }
}

pub fn note(db: State, user: User, trip_id: Str) -> Text? {
  claim (result is not none)
    == (db.notes.row(trip_id) is some(saved) and not is_hidden_from(user, saved.owner))

  stored = try db.notes.get(trip_id)
  if not may_read_report(user, stored.owner) { return none }
  Text(try stored.read(private_rows.read_as(stored.owner)))
}
