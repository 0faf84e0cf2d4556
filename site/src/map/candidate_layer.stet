// The candidates on the map. A click on one's tag takes the oval there.
import ../finder/searching { Candidate, safest_name }
import ../planner
import ../sites/pins
import ./tags { Tag, arrange, half_height }
import ./viewport

pub view CandidateMarks() {
  live arranged =
    arrange(searching.candidates.map(tag_for), pins.sites.map(pin => pin.site.placement.aim))

  for at, candidate in searching.candidates {
    tag = @arranged[at]
    <g
      class="candidate-mark"
      class.current={candidate.site.placement == planner.placement}
      transform="translate({tag.aim.x}.5 {tag.aim.y}.5)"
      aria-hidden="true"
    >
      <g class="marker">
        <path d="M0 0L{tag.east} {tag.south}"/>
        <circle r="0.7"/>
        <rect
          x={tag.east - tag.half_width}
          y={tag.south - half_height}
          width={2.0 * tag.half_width}
          height={2.0 * half_height}
          rx="0.5"
          role="presentation"
          on.pointerdown={event.stop_propagation()}
          on.click={viewport.go_to_from_map(candidate.site.placement)}
        />
        <text x={tag.east} y={tag.south + 1.1}>{candidate.name}</text>
      </g>
    </g>
  }
}

fn tag_for(candidate: Candidate) -> Tag {
  half_width = if candidate.name == safest_name { 6.2 } else { half_height }
  Tag { aim: candidate.site.placement.aim, half_width }
}
