// How units and symptoms are shown, wherever they appear.
import icons { Icon }
import ../../share/terms { Kind, Standing, Symptom, UnitTag }

pub table symptom_icon(symptom: Symptom) -> icons.Drawing {
  :shake   => icons.activity
  :pull    => icons.move_horizontal
  :flicker => icons.lightbulb
}

pub table kind_icon(kind: Kind) -> icons.Drawing {
  :tractor => icons.truck
  :trailer => icons.container
}

pub view SymptomBadge(symptom: Symptom) {
  <span class="badge danger"><Icon name={symptom_icon(symptom)}/>{symptom.title}</span>
}

pub view QuietBadge() { <span class="badge neutral">"Gone quiet"</span> }

pub view UnitLink(unit: UnitTag) {
  <a class="unit-link" href="/fleet/{unit.id}">{unit.name()}</a>
}

table tone(standing: Standing) -> Literal {
  :suspect      => "danger"
  :undecided    => "warning"
  :trouble_free => "success"
  else          => "neutral"
}

pub view StandingBadge(standing: Standing) {
  <span class="badge {tone(standing)}">{standing.title}</span>
}
