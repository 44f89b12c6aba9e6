// One unit, with its trips and repairs.
import calls
import icons { Icon }
import ../../src/account
import ../../src/board { Verdict }
import ../../src/repairs
import ../../src/units { Profile }
import ./finding_cards { TossUps }
import ./labels { QuietBadge, StandingBadge }
import ./layout { Shell }
import ./pairings_panel { PairingsPanel }
import ./repair_form { RecordRepair }
import ./repair_table { RepairTable }
import ./trip_table { TripTable }
import ./unit_forms { EditUnit }

view UnitScreen(id: Text) at "/fleet/{id}" in Shell {
  live me = await Server.account.me()
  live profile = await Server.units.profile(id)
  live verdict = await Server.board.verdict(id)
  live repaired = await Server.repairs.list(id)
  live is_mechanic = @me.may.has(:record_repairs)
  var is_recording = false

  <title>{@profile.unit.name()}</title>
  <header>
    <hgroup>
      <h1 class="row">
        {@profile.unit.name()}
        <StandingBadge standing={@verdict.standing}/>
      </h1>
      <p>{@profile.details.description}</p>
    </hgroup>
    if @me.may.has(:change_units) { <UnitButtons profile={@profile}/> }
    if @is_mechanic {
      <button class="primary" on.click={@is_recording = true}>
        <Icon name={icons.wrench}/>"Record a repair"
      </button>
    }
  </header>
  <Tallies verdict={@verdict}/>
  <div class="board">
    if not @verdict.swaps.is_empty() { <TossUps swaps={@verdict.swaps} folds_quiet={false}/> }
    <PairingsPanel unit_id={id}/>
  </div>
  <section>
    <h2>"Trips"</h2>
    <TripTable scope={:of_unit(id)} empty="Nobody has reported a trip with this unit yet."/>
  </section>
  <section>
    <h2>"Repairs"</h2>
    <RepairTable listed={@repaired} may_take_back={@is_mechanic}/>
  </section>
  if @is_recording {
    <RecordRepair unit={@profile.unit} on.close={@is_recording = false}/>
  }
}

view Tallies(verdict: Verdict) {
  <dl class="stats">
    for tally in verdict.tallies {
      <div>
        <dt>{tally.symptom.title}</dt>
        <dd class.danger={tally.is_suspect}>
          if tally.partners == 0 {
            "None"
          } else {
            {tally.partners.with_noun("partner", "partners")}
          }
        </dd>
        <dd>
          if verdict.trips == 0 {
            "No trips count yet"
          } else {
            "On {tally.bad_trips} of {verdict.trips.with_noun("trip", "trips")}"
          }
        </dd>
        if tally.is_quiet { <dd><QuietBadge/></dd> }
      </div>
    }
  </dl>
}

view UnitButtons(profile: Profile) {
  live decision = calls.deciding_on(profile)
  var is_editing = false

  <div class="row">
    <button on.click={@is_editing = true}>"Edit"</button>
    <button on.click={await Server.units.set_retired(@decision.seen, not profile.is_retired)}>
      if profile.is_retired { "Return to service" } else { "Retire" }
    </button>
  </div>
  if @is_editing {
    <EditUnit profile={profile} on.close={@is_editing = false}/>
  }
}
