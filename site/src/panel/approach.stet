// The controls for the lander and its heading.
import ../planner
import ../rules/grid { cell_meters }
import ../rules/oval { Lander }
import ../words { km, km_figure }

pub view Approach() {
  live corridor = planner.plan.corridor

  <div class="approach">
    <div class="segmented" role="group" aria-label="Lander">
      for lander in Lander.all {
        <button
          aria-label={lander.label}
          aria-pressed={lander == planner.placement.lander}
          on.click={planner.choose_lander(lander)}
        >
          {lander.label}
          <small>
            "{km_figure(2 * lander.half_length * cell_meters)} × {km(2 * lander.half_width * cell_meters)}"
          </small>
        </button>
      }
    </div>
    <div class="heading">
      <p>
        <span>"Heading " <output>"{planner.placement.heading}°"</output></span>
        <small>"The orbit allows {@corridor.first}° to {@corridor.last}°"</small>
      </p>
      <input
        type="range"
        aria-label="Heading"
        key={planner.region.number}
        min={@corridor.first}
        max={@corridor.last}
        value={planner.placement.heading}
        on.input={planner.turn_to(value)}
      />
    </div>
  </div>
}
