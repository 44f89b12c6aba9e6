// One unit, with its trips and repairs.
import calls
import icons { Icon }
import ../../src/account
import ../../src/repairs
import ../../src/units { Profile }
import ./layout { Shell }
import ./repair_form { RecordRepair }
import ./repair_table { RepairTable }
import ./trip_table { TripTable }
import ./unit_forms { EditUnit }

view UnitScreen(id: Text) at "/fleet/{id}" in Shell {
  live me = await Server.account.me()
  live profile = await Server.units.profile(id)
  live repaired = await Server.repairs.list(id)
  live is_mechanic = @me.may.has(:record_repairs)
  var is_recording = false

  <title>{@profile.unit.name()}</title>
  <header>
    <hgroup>
      <h1 class="row">
        {@profile.unit.name()}
        if @profile.is_retired { <span class="badge">"Retired"</span> }
      </h1>
      <p>{@profile.details.description}</p>
    </hgroup>
    if @me.may.has(:change_units) { <UnitButtons profile={@profile}/> }
    if @is_mechanic {
      <button class="primary" on.click={@is_recording = true}>
        <Icon name={icons.wrench}/>"Record a repair"
      </button>
    }
  </header>
  <section>
    <h2>"Trips"</h2>
    <TripTable scope={:of_unit(id)} empty="Nobody has reported a trip with this unit yet."/>
  </section>
  <section>
    <h2>"Repairs"</h2>
    <RepairTable listed={@repaired} may_take_back={@is_mechanic}/>
  </section>
  if @is_recording {
    <RecordRepair unit={@profile.unit} on.close={@is_recording = false}/>
  }
}

view UnitButtons(profile: Profile) {
  live decision = calls.deciding_on(profile)
  var is_editing = false

  <button class="ghost" on.click={@is_editing = true}>"Edit"</button>
  <button
    class="ghost"
    on.click={await Server.units.set_retired(@decision.seen, not profile.is_retired)}
  >
    if profile.is_retired { "Return to service" } else { "Retire" }
  </button>
  if @is_editing {
    <EditUnit profile={profile} on.close={@is_editing = false}/>
  }
}
