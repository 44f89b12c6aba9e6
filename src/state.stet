// What the server saves, and the rules that it follows. Rows are held in memory, and each change is
// synced to a log on disk before the reply is sent.
import unicode
import server/members
import server/saved_state
import server/store
import ../share/terms { Description, Kind, UnitNumber }
import ./roles { Role }

// A form shows the message that follows each `where`.
pub type UserName = Text
  where not it.is_blank() and it.char_count() <= 100, "Enter a name of up to 100 characters."

pub data Unit { kind: Kind, number: UnitNumber, description: Description = "" }

pub data UnitIndexes { number: store.Index<(Text, Text)> }

pub UnitIndexes is store.Indexes<Text, Unit> {
  fn add_keys(edit self, _id: Text, unit: Unit) {
    @number.add_unique(number_key(unit.kind, unit.number))
  }
}

// "R-12" and "r 12" are one unit. If it were listed twice, it could pass for two partners.
pub fn number_key(kind: Kind, number: Str) -> (Text, Text) {
  (kind.name, unicode.name_key(number).replace(" ", "").replace("-", ""))
}

pub type State {
  // By user id. Show these to others, and not email addresses.
  pub names: store.Table<Text, UserName> = store.Table(),
  pub units: store.Table<Text, Unit, store.InMemory, UnitIndexes> = store.Table(),  // by id
}

pub State is store.Tables

pub const database = saved_state.Database<State>.new()

// Users sign in with an email address that they've shown is theirs. Their session is in a cookie.
pub const store_options: saved_state.Options = saved_state.Options {
  members: members.Options {
    token_transport: :cookie,
    names: :confirmed_emails,
    top_role: Role.manager.rank(),  // so that a manager who leaves can be removed by another
  },
}

pub State is saved_state.Stored {
  keeps_members = true
  keeps_jobs = true
  staff_role = Role.manager.rank()  // The lowest rank for an export that takes `Staff`.

  // This runs after every change, whichever mutation made it. If a rule is broken, nothing is
  // saved. Each `proved require` has `stet prove` show that no mutation breaks that rule.
  fn rules(before: State, after: State, edit tx: saved_state.Tx) {
    State { names, units } = after
    is_manager = tx.role >= Role.manager.rank()
    is_mechanic = tx.role == Role.mechanic.rank()

    only_own_name = names.all_changes(before.names, (member_id, _, _) => member_id == tx.user_id)
    tx.guard_rule("only a manager can set someone else's name", only_own_name or is_manager)

    kept_unit_roles = tx.keeps_rule(
      "only mechanics and managers change the list of units",
      units.all_changes(before.units, (_, _, _) => is_mechanic or is_manager),
    )
    proved require kept_unit_roles

    kept_units = tx.keeps_rule(
      "a unit is never deleted, and never changes kind",
      units.all_changes(before.units, (_, was, unit) => was is none or unit?.kind == was?.kind),
    )
    proved require kept_units
  }
}
