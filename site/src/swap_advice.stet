// The swap that's suggested for a toss-up.
import icons { Icon }
import ../../src/swaps { TrialRun }
import ./labels { UnitLink }

pub view SwapAdvice(runs: List<TrialRun>) {
  <div class="swap">
    <h4><Icon name={icons.shuffle}/>"Suggested swap"</h4>
    for run in runs key run.unit.id {
      <p>
        if run.partner is some(partner) {
          "Send {run.unit.name()} out with "<UnitLink unit={partner.unit}/>
          <small class="aside">
            "{partner.unit.name()} has had {partner.good_trips.with_noun("good trip", "good trips")} and no trouble."
          </small>
        } else {
          "No {run.unit.kind.other().name} is known to be trouble-free, so there's none to send out with {run.unit.name()} yet."
        }
        if run.has_run_clean {
          <small class="aside">"{run.unit.name()} has since run without this symptom."</small>
        }
      </p>
    }
  </div>
}
