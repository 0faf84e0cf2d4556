// The pinned sites, side by side.
import fields
import icons { Icon }
import extra/data_table { actions_column, column }
import ../panel/fit_note { FitNote }
import ../rules/fit { exposure }
import ../words
import ./figures { Figure }
import ./pins { PinnedSite }
import ./table_parts { FigureCell, SiteButton, figure_columns }

// These are the values that the columns sort by.
data Row {
  number: Int,
  site: Text,
  risk: Int,
  off_aim: Int,
  stranded: Int,
  drive: Int,
  reached: Int,
  exposure: Int,
  beaten_by: Int,
}

Row is fields.Fields

// "None" sorts as the largest.
const no_figure = 1_000_000_000

fn row_for(pin: PinnedSite) -> Row {
  PinnedSite { number, site } = pin
  Row {
    number,
    site: number.zero_pad(2),
    risk: site.score.risk,
    off_aim: site.off_aim,
    stranded: site.score.stranded else no_figure,
    drive: site.score.drive() else no_figure,
    reached: site.score.targets_reached(),
    exposure: exposure(site.score, site.off_aim) else no_figure,
    beaten_by: pins.beaten_by(site) else 0,
  }
}

pub view SiteTable() {
  live columns = [column("site", "Site")]
    + figure_columns(sortable: true)
    + [column("exposure", "Fit"), column("beaten_by", "Verdict"), actions_column("Remove")]
  live table =
    data_table.table(pins.sites.map(row_for), row => "{row.number}", @columns, default_sort: "risk")

  <data_table.Table table={@table} label="Pinned sites">
    view cell(row, field) {
      if pins.sites.first_where(it => it.number == row.number) is some(pin) {
        <Cell pin={pin} field={field}/>
      }
    }
  </data_table.Table>
}

view Cell(pin: PinnedSite, field: Str) {
  PinnedSite { number, site } = pin

  match field {
    "site" => <SiteButton
      site={site}
      class="site-name"
      aria-label="Go to site {number}"
      aria-current={pins.current == number}
      summary="{site.placement.lander.label}, heading {site.placement.heading}°"
      detail={words.position(site.placement.aim)}
    >
      <span class="pin-number">"{number}"</span>
    </SiteButton>
    _ if Figure.from_name(field) is some(figure) => <FigureCell site={site} figure={figure}/>
    "exposure" => <span class="site-fit"><FitNote site={site} is_brief={true}/></span>
    "beaten_by" => match pins.beaten_by(site) {
      some(rival) => <span class="verdict muted">"Beaten by site {rival}"</span>
      none => <span class="verdict badge primary">"Unbeaten"</span>
    }
    else => <button
      class="ghost icon small"
      aria-label="Remove site {number}"
      on.click={pins.remove(number)}
    >
      <Icon name={icons.x}/>
    </button>
  }
}
