// Who may see and do what. Queries and mutations ask here, and don't test the user themselves.

import calls
import ./roles
import ./roles { Role }

// What only some roles may do.
pub table Action | refusal: Str {
  change_units   | "Only a mechanic or a manager can change the list of units."
  manage_people  | "Only a manager can change people's accounts."
}

// The first row that matches wins.
table role_may(role: Role, action: Action) -> Bool {
  :mechanic or :manager | :change_units  => true
  :manager              | :manage_people => true
  _                     | _              => false
}

pub fn may(rank: Int, action: Action) -> Bool { role_may(roles.with_rank(rank), action) }

pub fn permit(rank: Int, action: Action) {
  if not may(rank, action) { fail calls.forbidden(action.refusal) }
}
