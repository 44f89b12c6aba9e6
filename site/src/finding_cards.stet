// The cards that name suspects and toss-ups, with the evidence for each.
import icons { Icon }
import locale
import ../../share/terms { Symptom, UnitTag }
import ../../src/findings { Suspect, TossUp }
import ../../src/swaps { Swap, TrialRun }
import ./labels { SymptomBadge, UnitLink }
import ./swap_advice { SwapAdvice }

const max_named_partners = 5

pub view SuspectsCard(
  symptom: Symptom,
  suspects: List<Suspect>,
  may_repair: Bool,
  on.repair: UnitTag,
) {
  <section class="card suspects" class.has-suspects={not suspects.is_empty()}>
    <h2><span class="emblem"><Icon name={labels.symptom_icon(symptom)}/></span>{symptom.title}</h2>
    if suspects.is_empty() { <p class="status success">"No suspects"</p> }
    for suspect in suspects key suspect.unit.id {
      <article>
        <div>
          <h3><UnitLink unit={suspect.unit}/></h3>
          <p class="muted">{grounds(suspect)}</p>
        </div>
        if may_repair {
          <button
            class="small"
            aria-label="Repair {suspect.unit.name()}"
            on.click={on.repair(suspect.unit)}
          >
            <Icon name={icons.wrench}/>"Repair"
          </button>
        }
      </article>
    }
  </section>
}

fn grounds(suspect: Suspect) -> Text {
  var numbers = suspect.partners.map(partner => partner.number)
  locale.sort_by(edit numbers, number => number)
  kind = suspect.unit.kind.other().name
  partners = if numbers.size > max_named_partners {
    "{numbers.size} {kind}s"
  } else {
    "{kind}s {locale.list(numbers)}"
  }

  "It {suspect.symptom.past} with {partners}, on {suspect.bad_trips} of {suspect.trips} trips."
}

pub view TossUps(swaps: List<Swap>) {
  <section class="card toss-ups" class.has-toss-ups={not swaps.is_empty()}>
    <h2><span class="emblem"><Icon name={icons.scale}/></span>"Points at both"</h2>
    if swaps.is_empty() { <p class="status success">"There's no pair to split."</p> }
    for swap in swaps key (swap.pair.tractor.id, swap.pair.trailer.id, swap.pair.symptom) {
      <TossUpCard pair={swap.pair} runs={swap.runs}/>
    }
  </section>
}

view TossUpCard(pair: TossUp, runs: List<TrialRun>) {
  <article class="toss-up">
    <div class="title">
      <h3><UnitLink unit={pair.tractor}/>" or "<UnitLink unit={pair.trailer}/>"?"</h3>
      <SymptomBadge symptom={pair.symptom}/>
    </div>
    <p class="muted">
      day = locale.moment_date(pair.last_seen)
      if pair.bad_trips == 1 {
        "One bad trip together, on {day}."
      } else {
        "{pair.bad_trips} bad trips together, the last on {day}."
      }
      if pair.are_suspects { " Both are suspects." }
    </p>
    if not runs.is_empty() { <SwapAdvice runs={runs}/> }
  </article>
}
