// Every repair in the fleet.
import icons { Icon }
import ../../src/account
import ../../src/repairs
import ./layout { Shell }
import ./repair_form { RecordRepair }
import ./repair_table { RepairTable }

view RepairsScreen() at "/repairs" in Shell {
  live me = await Server.account.me()
  live listed = await Server.repairs.list(none)
  live is_mechanic = @me.may.has(:record_repairs)
  var is_recording = false

  <title>"Repairs"</title>
  <header>
    <hgroup>
      <h1>"Repairs"</h1>
      <p>"A repair gives a unit a fresh start. Only mechanics can record one."</p>
    </hgroup>
    if @is_mechanic {
      <button class="primary" on.click={@is_recording = true}>
        <Icon name={icons.wrench}/>"Record a repair"
      </button>
    }
  </header>
  <RepairTable listed={@listed} may_take_back={@is_mechanic}/>
  if @is_recording {
    <RecordRepair unit={none} on.close={@is_recording = false}/>
  }
}
