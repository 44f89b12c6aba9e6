// The field for every time that's typed in.
import locale

// A long haul crosses time zones, and a few hours can put a trip on the wrong side of a repair.
pub view TimeField(label: Str, ...input) {
  live zone = (locale.zone_name() else "UTC").replace("_", " ")

  <div class="field-group">
    <label>{label} <input type="datetime-local" .../></label>
    <small class="muted">
      "Go by this device's time zone, {@zone}, even if you were in another at the time."
    </small>
  </div>
}
