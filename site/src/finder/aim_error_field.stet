// The choice of aim error.
import ../planner
import ../rules/grid { cell_meters }
import ../rules/off_aim { max_aim_error }

pub view AimErrorField() {
  <label>
    "Aim error"
    <select value={planner.aim_error} on.change={planner.set_aim_error(value)}>
      for meters in 0..=max_aim_error by cell_meters {
        <option value={meters}>"{meters.with_commas()} m"</option>
      }
    </select>
  </label>
}
