// How units and symptoms are shown, wherever they appear.
import icons
import ../../share/terms { Symptom }

pub table symptom_icon(symptom: Symptom) -> icons.Drawing {
  :shake   => icons.activity
  :pull    => icons.move_horizontal
  :flicker => icons.lightbulb
}
