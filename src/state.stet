// What the server saves, and the rules that it follows. Rows are held in memory, and each change is
// synced to a log on disk before the reply is sent.
import server/members
import server/private_rows { Private }
import server/saved_state
import server/store
import ../share/terms { Note, max_added_at_once }
import ./records { Repair, RepairIndexes, Trip, TripIndexes, Unit, UnitIndexes }
import ./roles { Role }

// A form shows the message that follows each `where`.
pub type UserName = Text
  where not it.is_blank() and it.char_count() <= 100, "Enter a name of up to 100 characters."

pub type State {
  // By user id. Show these to others, and not email addresses.
  pub names: store.Table<Text, UserName> = store.Table(),
  pub units: store.Table<Text, Unit, store.InMemory, UnitIndexes> = store.Table(),        // by id
  pub trips: store.Table<Text, Trip, store.InMemory, TripIndexes> = store.Table(),        // by id
  pub repairs: store.Table<Text, Repair, store.InMemory, RepairIndexes> = store.Table(),  // by id

  // What drivers wrote, by trip id. Only access.note can read one.
  pub notes: store.Table<Text, Private<Note>> = store.Table(),

  // The id of the manager who last sent each unaccepted invitation, by the invited person's id.
  // Those that an older release sent aren't here.
  pub inviters: store.Table<Text, Text> = store.Table(),
}

pub State is store.Tables

pub const database = saved_state.Database<State>.new()

// Users sign in with an email address that they've shown is theirs. Their session is in a cookie.
pub const store_options: saved_state.Options = saved_state.Options {
  members: members.Options {
    token_transport: :cookie,
    names: :confirmed_emails,
    top_role: Role.manager.rank(),  // so that a manager who leaves can be removed by another
  },
}

pub State is saved_state.Stored {
  keeps_members = true
  keeps_jobs = true
  staff_role = Role.manager.rank()  // The lowest rank for an export that takes `Staff`.

  // This runs after every change, whichever mutation made it. If a rule is broken, nothing is
  // saved. Each `proved require` has `stet prove` show that no mutation breaks that rule.
  fn rules(before: State, after: State, edit tx: saved_state.Tx) {
    State { names, units, trips, repairs, notes, inviters } = after
    is_manager = tx.role >= Role.manager.rank()
    is_mechanic = tx.role == Role.mechanic.rank()

    only_own_name = names.all_changes(before.names, (member_id, _, _) => member_id == tx.user_id)
    tx.guard_rule("only a manager can set someone else's name", only_own_name or is_manager)

    // Only a manager can change an account, so other people's changes are spared this walk.
    are_from_managers = not is_manager or inviters.all().values().all(id => {
      tx.members.get(id) is some(sender)
        and sender.role == Role.manager.rank()
        and not sender.disabled
    })

    tx.guard_rule("an open invitation is from an active manager", are_from_managers)

    kept_unit_roles = tx.keeps_rule(
      "only mechanics and managers change the list of units",
      units.all_changes(before.units, (_, _, _) => is_mechanic or is_manager),
    )
    proved require kept_unit_roles

    kept_batch_size = tx.keeps_rule(
      "no change adds too many units at once",
      units.size() - before.units.size() <= max_added_at_once,
    )
    proved require kept_batch_size

    // A unique index would stop a server from starting if an older release had let in such a pair.
    has_own_number = units.all_new_values(
      before.units,
      unit => records.number_key(unit.kind, unit.number),
      key => units.count_by(it => it.number, key) <= 1,
    )

    tx.guard_rule("two units of one kind aren't given the same number", has_own_number)

    kept_repair_roles = tx.keeps_rule(
      "only a mechanic can record a repair or take one back",
      repairs.all_changes(before.repairs, (_, _, _) => is_mechanic),
    )
    proved require kept_repair_roles

    in_own_name = trips.all_new_values(before.trips, trip => trip.driver_id, id => id == tx.user_id)
      and repairs.all_new_values(before.repairs, it => it.mechanic_id, id => id == tx.user_id)
    kept_names = tx.keeps_rule("nothing is recorded in someone else's name", in_own_name)
    proved require kept_names

    has_happened = trips.all_new_values(before.trips, trip => trip.set_off, time => time <= tx.now)
      and repairs.all_new_values(before.repairs, repair => repair.done_at, time => time <= tx.now)
    kept_times = tx.keeps_rule("nothing is dated in the future", has_happened)
    proved require kept_times

    // This isn't an invariant, since an older release let in such trips, and they stay.
    has_one_partner = trips.all_changes(before.trips, (_, _, changed) => {
      trip = changed else return true
      trips.all_with_key(it => it.time, trip.set_off).values().all(other => {
        (other.tractor_id == trip.tractor_id) == (other.trailer_id == trip.trailer_id)
      })
    })

    kept_partners = tx.keeps_rule("a unit sets off with one partner at a time", has_one_partner)
    proved require kept_partners

    not_rewritten = trips.all_changes(before.trips, (_, was, trip) => was is none or trip is none)
      and repairs.all_changes(before.repairs, (_, was, repair) => was is none or repair is none)
      and notes.all_changes(before.notes, (id, _, _) => trips.has(id) != before.trips.has(id))
    kept_history = tx.keeps_rule("a trip or a repair is never rewritten", not_rewritten)
    proved require kept_history

    kept_trip_owners = tx.keeps_rule(
      "only its driver or a manager can take a trip back",
      trips.all_old_rows(before.trips, trip => trip.driver_id == tx.user_id or is_manager),
    )
    proved require kept_trip_owners

    kept_notes = tx.keeps_rule(
      "a trip that's taken back leaves no note behind",
      trips.all_changes(before.trips, (id, _, trip) => trip is not none or not notes.has(id)),
    )
    proved require kept_notes
  }

  // These are also tested on all of the saved rows when a new release starts.
  fn invariants(before: State, after: State, edit checks: saved_state.Checks) {
    State { units, trips, repairs, notes, .. } = after

    kept_units = checks.keeps_rule(
      "a unit is never deleted, and never changes kind",
      units.all_changes(before.units, (_, was, unit) => was is none or unit?.kind == was?.kind),
    )
    proved require kept_units

    are_pairs = trips.all_changes(before.trips, (_, _, changed) => {
      trip = changed else return true
      units.get(trip.tractor_id)?.kind == :tractor and units.get(trip.trailer_id)?.kind == :trailer
    })

    kept_pairs = checks.keeps_rule("a trip joins a tractor and a trailer of the fleet", are_pairs)
    proved require kept_pairs

    kept_repaired_units = checks.keeps_rule(
      "a repair is of a unit in the fleet",
      repairs.all_new_values(before.repairs, repair => repair.unit_id, id => units.has(id)),
    )
    proved require kept_repaired_units

    // A rule's proof starts from any rows at all, so this doesn't blame a trip for a stray note.
    are_drivers_notes = notes.all_changes(before.notes, (id, _, _) => after.is_drivers_note(id))
      and trips.all_changes(before.trips, (id, _, _) => {
        after.is_drivers_note(id) or not before.is_drivers_note(id)
      })

    kept_note_owners = checks.keeps_rule("a note belongs to its trip's driver", are_drivers_notes)
    proved require kept_note_owners

    prove if checks.have_passed() {
      every id: Text {
        if before.units.row(id) is some(unit) { units.row(id)?.kind == unit.kind }
      }
    }

    proved require if before.is_valid() and checks.have_passed() { after.is_valid() }
  }
}

// This is also true if there's no note under that id.
fn State.is_drivers_note(self, trip_id: Str) -> Bool {
  note = @notes.get(trip_id) else return true
  @trips.get(trip_id)?.driver_id == note.owner
}

// What the claims about queries may take for granted. A new server starts out with it, and the last
// line of `invariants` proves that every change and every start keeps it.
pub spec fn State.is_valid(self) -> Bool {
  (every id: Text {
    if @trips.row(id) is some(trip) {
      @units.row(trip.tractor_id)?.kind == :tractor
        and @units.row(trip.trailer_id)?.kind == :trailer
    }
  })
    and every id: Text {
      if @notes.row(id) is some(note) { @trips.row(id)?.driver_id == note.owner }
    }
}

pub proof fn a_new_state_is_valid() { claim State {}.is_valid() }
