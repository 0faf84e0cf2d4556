// Plots each site's risk against its typical drive, with the oval's own place among them.
import ../planner
import ../rules/score { Score }
import ./pins

const left = 42.0
const right = 342.0
const top = 16.0
const bottom = 216.0
const ticks = 4
const dashes = "4.5 3"

// The smallest round step with which the ticks cover `most`.
fn step_for(most: Int, steps: [Int]) -> Int {
  steps.first_where(step => ticks * step >= most) else most.ceil_div(ticks)
}

pub view TradeChart() {
  live scores = pins.sites.map(pin => pin.site.score) + [planner.score]
  live risk_step = step_for(@scores.map(it => it.risk).max() else 0, [10, 20, 50, 100, 150, 250])
  live drive_step = step_for(@scores.filter_map(it => it.drive()).max() else 0, [
    1000, 2000, 3000, 5000, 10_000, 20_000,
  ])

  live most_reached = @scores.map(it => it.targets_reached()).max() else 0

  // A site that reaches nothing isn't on the chart, so it has no mark to explain.
  fn is_marked(score: Score) -> Bool { 0 < score.targets_reached() < @most_reached }

  fn place(score: Score) -> Text? {
    x = left + (right - left) * F64(try score.drive()) / F64(ticks * @drive_step)
    y = bottom - (bottom - top) * F64(score.risk) / F64(ticks * @risk_step)
    "translate({x.to_fixed(1)} {y.to_fixed(1)})"
  }

  <figure class="trade">
    <svg
      viewBox="0 0 366 240"
      role="img"
      aria-label="Risk against typical drive, for the sites in the table"
    >
      <Axes risk_step={@risk_step} drive_step={@drive_step}/>
      if place(planner.score) is some(transform) {
        <circle
          class="now"
          r="13"
          transform={transform}
          stroke-dasharray={if is_marked(planner.score) { dashes } else { none }}
        />
      }
      for pin in pins.sites {
        if place(pin.site.score) is some(transform) {
          <g
            class="dot"
            class.beaten={pins.beaten_by(pin.site) is not none}
            class.marked={is_marked(pin.site.score)}
            data-site={pin.number}
            transform={transform}
          >
            <circle
              r="9.5"
              stroke-dasharray={if is_marked(pin.site.score) { dashes } else { none }}
            />
            <text y="4">"{pin.number}"</text>
          </g>
        }
      }
    </svg>
    <figcaption>
      "Risk against typical drive, so lower left is better. The ring is where the oval is now."
      if @scores.any(score => is_marked(score)) {
        " A dashed dot or ring reaches fewer ticked targets than another here."
      }
      if pins.sites.any(pin => pin.site.score.drive() is none) {
        " Sites with no target in reach are left out."
      }
    </figcaption>
  </figure>
}

view Axes(risk_step: Int, drive_step: Int) {
  for tick in 0..=ticks {
    x = left + (right - left) * F64(tick) / F64(ticks)
    y = bottom - (bottom - top) * F64(tick) / F64(ticks)
    <path class="grid" d="M{x} {top}V{bottom}M{left} {y}H{right}"/>
    <text class="risk-tick" x={left - 8.0} y={y + 4.0}>"{tick * risk_step / 10}%"</text>
    <text class="drive-tick" x={x} y={bottom + 19.0}>"{tick * drive_step / 1000} km"</text>
  }
}
