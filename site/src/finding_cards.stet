// The cards that name suspects, toss-ups and units to check, with the evidence for each.
import icons { Icon }
import locale
import ../../share/terms { Symptom, UnitTag }
import ../../src/findings { Suspect, TossUp }
import ../../src/swaps { Swap, TrialRun }
import ../../src/to_check { ToCheck }
import ./labels { QuietBadge, SymptomBadge, UnitLink }
import ./swap_advice { SwapAdvice }

const max_named_partners = 5

pub view SuspectsCard(
  symptom: Symptom,
  suspects: List<Suspect>,
  may_repair: Bool,
  on.repair: UnitTag,
) {
  live fresh = suspects.filter(it => not it.is_quiet)
  live quiet = suspects.filter(it => it.is_quiet)

  <section class="card suspects" class.has-suspects={not @fresh.is_empty()}>
    <h2><span class="emblem"><Icon name={labels.symptom_icon(symptom)}/></span>{symptom.title}</h2>
    if suspects.is_empty() { <p class="status success">"No suspects"</p> }
    <Suspects suspects={@fresh} may_repair={may_repair} on.repair={on.repair(value)}/>
    <QuietFold count={@quiet.size}>
      <Suspects suspects={@quiet} may_repair={may_repair} on.repair={on.repair(value)}/>
    </QuietFold>
  </section>
}

view QuietFold(count: Size, children: view()) {
  if count > 0 {
    <details><summary>"Gone quiet ({count})"</summary>children()</details>
  }
}

view Suspects(suspects: List<Suspect>, may_repair: Bool, on.repair: UnitTag) {
  for suspect in suspects key suspect.unit.id {
    <article>
      <div>
        <h3><UnitLink unit={suspect.unit}/></h3>
        <p class="muted">{grounds(suspect)}</p>
      </div>
      if may_repair {
        <button
          class="small"
          aria-label="Repair {suspect.unit.name()}"
          on.click={on.repair(suspect.unit)}
        >
          <Icon name={icons.wrench}/>"Repair"
        </button>
      }
    </article>
  }
}

fn grounds(suspect: Suspect) -> Text {
  var numbers = suspect.partners.map(partner => partner.number)
  locale.sort_by(edit numbers, number => number)
  kind = suspect.unit.kind.other().name
  partners = if numbers.size > max_named_partners {
    "{numbers.size} {kind}s"
  } else {
    "{kind}s {locale.list(numbers)}"
  }

  "It {suspect.symptom.past} with {partners}, on {suspect.bad_trips} of {suspect.trips} trips."
}

// A quiet pair is either folded away, or left in its place and marked.
pub view TossUps(swaps: List<Swap>, folds_quiet: Bool) {
  live shown = swaps.filter(it => not (folds_quiet and it.pair.is_quiet))
  live folded = swaps.filter(it => folds_quiet and it.pair.is_quiet)

  <section class="card toss-ups" class.has-toss-ups={not @shown.is_empty()}>
    <h2><span class="emblem"><Icon name={icons.scale}/></span>"Points at both"</h2>
    if swaps.is_empty() { <p class="status success">"There's no pair to split."</p> }
    for swap in @shown key (swap.pair.tractor.id, swap.pair.trailer.id, swap.pair.symptom) {
      <TossUpCard pair={swap.pair} runs={swap.runs} says_quiet={swap.pair.is_quiet}/>
    }
    <QuietFold count={@folded.size}>
      for swap in @folded key (swap.pair.tractor.id, swap.pair.trailer.id, swap.pair.symptom) {
        <TossUpCard pair={swap.pair} runs={swap.runs} says_quiet={false}/>
      }
    </QuietFold>
  </section>
}

view TossUpCard(pair: TossUp, runs: List<TrialRun>, says_quiet: Bool) {
  <article class="toss-up">
    <div class="title">
      <h3><UnitLink unit={pair.tractor}/>" or "<UnitLink unit={pair.trailer}/>"?"</h3>
      <div class="badges">
        <SymptomBadge symptom={pair.symptom}/> if says_quiet { <QuietBadge/> }
      </div>
    </div>
    <p class="muted">
      day = locale.moment_date(pair.last_seen)
      if pair.bad_trips == 1 {
        "One bad trip together, on {day}."
      } else {
        "{pair.bad_trips} bad trips together, the last on {day}."
      }
      if pair.are_suspects { " Both are suspects." }
    </p>
    if not runs.is_empty() { <SwapAdvice runs={runs}/> }
  </article>
}

pub view StillToCheck(entries: List<ToCheck>) {
  live fresh = entries.filter(it => not it.is_quiet)
  live quiet = entries.filter(it => it.is_quiet)

  <section class="card to-check" class.has-units-to-check={not @fresh.is_empty()}>
    <h2><span class="emblem"><Icon name={icons.search}/></span>"Still to check"</h2>
    <UnitsToCheck entries={@fresh}/>
    <QuietFold count={@quiet.size}><UnitsToCheck entries={@quiet}/></QuietFold>
  </section>
}

view UnitsToCheck(entries: List<ToCheck>) {
  for entry in entries key (entry.unit.id, entry.symptom) {
    <article>
      <div class="title">
        <h3><UnitLink unit={entry.unit}/></h3>
        <SymptomBadge symptom={entry.symptom}/>
      </div>
      <p class="muted">
        "It {entry.symptom.past} with "<UnitLink unit={entry.partner}/>
        " on {locale.moment_date(entry.last_seen)}. That {entry.partner.kind.name} has been repaired since."
      </p>
    </article>
  }
}
