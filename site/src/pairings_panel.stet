// The drawing of who ran with whom, with its filters and its key.
import ../../share/terms { Period, Symptom }
import ../../src/pairings { Focus }
import ./pairing_chart { PairingChart }

// With a `unit_id`, it draws just that unit and its partners.
pub view PairingsPanel(unit_id: Text? = none) {
  var symptom: Symptom? = none
  var period = Period.month
  var is_whole_fleet = false
  live focus: Focus = match unit_id {
    some(id) => :unit(id)
    none => if @is_whole_fleet { :fleet } else { :trouble }
  }

  live drawing = Server.pairings.drawing(@focus, @symptom, @period)

  <section class="card stack">
    <div class="row">
      <h2>"Who ran with whom"</h2>
      if unit_id is none {
        <label>
          <input type="checkbox" role="switch" checked={edit @is_whole_fleet}/>"Whole fleet"
        </label>
      }
      <select aria-label="Period" value={edit @period}>
        for choice in Period.all { <option value={choice.name}>{choice.title}</option> }
      </select>
    </div>
    <div class="segmented" role="group" aria-label="Symptom">
      <button aria-pressed={@symptom is none} on.click={@symptom = none}>"All"</button>
      for choice in Symptom.all {
        <button aria-pressed={@symptom == choice} on.click={@symptom = choice}>
          {choice.short}
        </button>
      }
    </div>
    <Key symptom={@symptom}/>
    match @drawing {
      none => <div class="skeleton"></div>
      some(found) if found.links.is_empty() => <p class="empty">
        "No trips were reported for this period."
      </p>
      some(found) => {
        <PairingChart drawing={found}/>
        if found.left_out > 0 {
          <p class="muted">
            "There's no room for {found.left_out.with_noun("more line", "more lines")}. Choose a symptom or a shorter period, or open a unit."
          </p>
        }
      }
    }
  </section>
}

view Key(symptom: Symptom?) {
  <ul class="key" aria-label="Key">
    <li class="bad">{symptom?.title else "Bad trips"}</li>
    <li class="good">
      if symptom is none { "Good trips" } else { "Trips without it" }
    </li>
    <li class="discounted">"Before that unit's repair, or explained by its partner's"</li>
  </ul>
}
