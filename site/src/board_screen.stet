// The first screen: the suspects for each symptom, and the pairs where the evidence points at both.
import icons { Icon }
import ../../share/terms { Symptom, UnitTag }
import ../../src/account
import ../../src/board
import ./finding_cards { SuspectsCard, TossUpCard }
import ./layout { Shell }
import ./pairings_panel { PairingsPanel }
import ./repair_form { RecordRepair }

view BoardScreen() at "/" in Shell {
  live me = await Server.account.me()
  live found = await Server.board.current()
  var repairing: UnitTag? = none

  <title>"Tractor or Trailer"</title>
  <header>
    <hgroup>
      <h1>"Suspects"</h1>
      <p>"These units have shown the same symptom with two or more different partners."</p>
    </hgroup>
    <a class="button primary" href="/report"><Icon name={icons.clipboard_pen}/>"Report a trip"</a>
  </header>
  <div class="symptom-cards">
    for symptom in Symptom.all {
      <SuspectsCard
        symptom={symptom}
        suspects={@found.suspects.filter(suspect => suspect.symptom == symptom)}
        may_repair={@me.may.has(:record_repairs)}
        on.repair={@repairing = value}
      />
    }
  </div>
  <div class="board">
    <PairingsPanel/>
    <section class="stack">
      <hgroup>
        <h2>"Points at both"</h2>
        <p>"The trouble could be in either unit."</p>
      </hgroup>
      if @found.swaps.is_empty() { <p class="empty">"There's no pair to split."</p> }
      for swap in @found.swaps key (swap.pair.tractor.id, swap.pair.trailer.id, swap.pair.symptom) {
        <TossUpCard pair={swap.pair} runs={swap.runs}/>
      }
    </section>
  </div>
  if @repairing is some(unit) { <RecordRepair unit={unit} on.close={@repairing = none}/> }
}
