// The controls for the aim error and the ceiling.
import ../planner
import ../rules/grid { cell_meters }
import ../rules/off_aim { max_aim_error }
import ../words { Percent }

type TypedCeiling = Percent where 0.0 <= it <= 20.0, "Enter 0.0 to 20.0, in tenths."

pub view Settings() {
  live ceiling: TypedCeiling = Percent.units(planner.ceiling)

  <label>
    "Aim error"
    <select value={planner.aim_error} on.change={planner.set_aim_error(value)}>
      for meters in 0..=max_aim_error by cell_meters {
        <option value={meters}>"{meters.with_commas()} m"</option>
      }
    </select>
  </label>
  <label>
    "Ceiling (%)"
    <input inputmode="decimal" value={@ceiling} on.change={planner.set_ceiling(value.units)}/>
  </label>
}
