// The first screen: the suspects for each symptom, the pairs where the evidence points at both, and
// the units that are still to check.
import icons { Icon }
import ../../share/terms { Symptom, UnitTag }
import ../../src/account
import ../../src/board
import ./finding_cards { StillToCheck, SuspectsCard, TossUps }
import ./layout { Shell }
import ./pairings_panel { PairingsPanel }
import ./repair_form { RecordRepair }

view BoardScreen() at "/" in Shell {
  live me = await Server.account.me()
  live found = await Server.board.current()
  var repairing: UnitTag? = none

  <title>"Tractor or Trailer"</title>
  <header>
    <hgroup>
      <h1>"Suspects"</h1>
      <p>"These units have shown the same symptom with two or more different partners."</p>
    </hgroup>
    <a class="button primary" href="/report"><Icon name={icons.clipboard_pen}/>"Report a trip"</a>
  </header>
  if not @found.has_units {
    <div class="alert primary">
      <p>
        "To begin, a mechanic or a manager lists the tractors and trailers under "
        <a href="/fleet">"Fleet"</a>"."
      </p>
    </div>
  }
  <div class="symptom-cards">
    for symptom in Symptom.all {
      <SuspectsCard
        symptom={symptom}
        suspects={@found.suspects.filter(suspect => suspect.symptom == symptom)}
        may_repair={@me.may.has(:record_repairs)}
        on.repair={@repairing = value}
      />
    }
  </div>
  <div class="board">
    <div class="findings">
      <TossUps swaps={@found.swaps} folds_quiet={true}/>
      if not @found.to_check.is_empty() { <StillToCheck entries={@found.to_check}/> }
    </div>
    <PairingsPanel/>
  </div>
  if @repairing is some(unit) { <RecordRepair unit={unit} on.close={@repairing = none}/> }
}
