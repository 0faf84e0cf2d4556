// The candidates, in their order.
import fields
import extra/data_table { column }
import ../planner
import ../sites/figures { Figure }
import ../sites/table_parts { FigureCell, SiteButton, figure_columns }
import ../words
import ./searching { Candidate }

data Row { name: Text }

Row is fields.Fields

pub view CandidateTable() {
  live columns = [column("name", "Candidate", sortable: false)] + figure_columns()
  live rows = searching.candidates.map(it => Row { name: it.name })
  live table = data_table.table(@rows, row => row.name, @columns)

  <data_table.Table table={@table} label="Candidates" class="candidates">
    view cell(row, field) {
      if searching.candidates.first_where(it => it.name == row.name) is some(candidate) {
        <Cell candidate={candidate} field={field}/>
      }
    }
  </data_table.Table>
}

view Cell(candidate: Candidate, field: Str) {
  Candidate { name, site } = candidate

  if Figure.from_name(field) is some(figure) {
    <FigureCell site={site} figure={figure}/>
  } else {
    <SiteButton
      site={site}
      class="candidate-name"
      aria-label="Go to candidate {name}"
      aria-current={planner.placement == site.placement}
      summary={words.position(site.placement.aim)}
      detail="Heading {site.placement.heading}°"
    >
      <span class="tag">{name}</span>
    </SiteButton>
  }
}
