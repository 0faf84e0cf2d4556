// The candidates, in their order.
import fields
import extra/data_table { column }
import ../map/viewport
import ../planner
import ../words
import ./searching { Candidate }

data Row { name: Text, risk: Text, off_aim: Text, stranded: Text, drive: Text, reached: Text }

Row is fields.Fields

fn row_for(candidate: Candidate) -> Row {
  score = candidate.score
  Row {
    name: candidate.name,
    risk: words.percent(score.risk),
    off_aim: words.percent(candidate.off_aim),
    stranded: words.percent(score.stranded else panic("a candidate has a target in reach")),
    drive: words.km(score.drive() else panic("a candidate has a target in reach")),
    reached: "{score.targets_reached()} of {score.drives.size}",
  }
}

pub view CandidateTable() {
  live columns = [
    column("name", "Candidate", sortable: false),
    column("risk", "Risk", sortable: false, numeric: true),
    column("off_aim", "Off aim", sortable: false, numeric: true),
    column("stranded", "Stranded", sortable: false, numeric: true),
    column("drive", "Typical drive", sortable: false, numeric: true),
    column("reached", "In reach", sortable: false, numeric: true),
  ]
  live table = data_table.table(searching.candidates.map(row_for), row => row.name, @columns)

  <data_table.Table table={@table} label="Candidates" class="candidates">
    view cell(row, field) {
      if field != "name" {
        <span class="figure">{@table.cell_text(row, field)}</span>
      } else if searching.candidates.first_where(it => it.name == row.name) is some(candidate) {
        <CandidateName candidate={candidate}/>
      }
    }
  </data_table.Table>
}

view CandidateName(candidate: Candidate) {
  <button
    class="plain candidate-name"
    aria-label="Go to candidate {candidate.name}"
    aria-current={planner.placement == candidate.placement}
    on.click={viewport.go_to_from_list(candidate.placement)}
  >
    <span class="tag">{candidate.name}</span>
    <span>
      "{words.position(candidate.placement.aim)}"
      <small>"Heading {candidate.placement.heading}°"</small>
    </span>
  </button>
}
