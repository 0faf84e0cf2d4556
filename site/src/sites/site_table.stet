// The pinned sites, side by side.
import fields
import icons { Icon }
import extra/data_table { actions_column, column }
import ../map/viewport
import ../panel/fit_note { FitNote }
import ../rules/fit { exposure }
import ../words
import ./pins { Site }

// These are the values that the columns sort by.
data Row {
  number: Int,
  site: Text,
  risk: Int,
  off_aim: Int,
  stranded: Int,
  drive: Int,
  reached: Int,
  exposure: Int,
  beaten_by: Int,
}

Row is fields.Fields

// "None" sorts as the largest.
const no_figure = 1_000_000_000

fn row_for(site: Site) -> Row {
  Row {
    number: site.number,
    site: site.number.zero_pad(2),
    risk: site.score.risk,
    off_aim: site.off_aim,
    stranded: site.score.stranded else no_figure,
    drive: site.score.drive() else no_figure,
    reached: site.score.targets_reached(),
    exposure: exposure(site.score, site.off_aim) else no_figure,
    beaten_by: pins.beaten_by(site) else 0,
  }
}

pub view SiteTable() {
  live columns = [
    column("site", "Site"),
    column("risk", "Risk", numeric: true),
    column("off_aim", "Off aim", numeric: true),
    column("stranded", "Stranded", numeric: true),
    column("drive", "Typical drive", numeric: true),
    column("reached", "In reach", numeric: true),
    column("exposure", "Fit"),
    column("beaten_by", "Verdict"),
    actions_column("Remove"),
  ]
  live table =
    data_table.table(pins.sites.map(row_for), row => "{row.number}", @columns, default_sort: "risk")

  <data_table.Table table={@table} label="Pinned sites">
    view cell(row, field) {
      if pins.sites.first_where(it => it.number == row.number) is some(site) {
        <Cell site={site} field={field}/>
      }
    }
  </data_table.Table>
}

view Cell(site: Site, field: Str) {
  match field {
    "site" => <SiteName site={site}/>
    "risk" => <span class="site-risk">{words.percent(site.score.risk)}</span>
    "off_aim" => <span class="site-off-aim">{words.percent(site.off_aim)}</span>
    "stranded" => <span class="site-stranded">
      {site.score.stranded.map(words.percent) else "None"}
    </span>
    "drive" => <span class="site-drive">{site.score.drive().map(words.km) else "None"}</span>
    "reached" => <span class="site-reach">
      "{site.score.targets_reached()} of {site.score.drives.size}"
    </span>
    "exposure" => <span class="site-fit">
      <FitNote score={site.score} off_aim={site.off_aim} is_brief={true}/>
    </span>
    "beaten_by" => match pins.beaten_by(site) {
      some(rival) => <span class="verdict muted">"Beaten by site {rival}"</span>
      none => <span class="verdict badge primary">"Unbeaten"</span>
    }
    else => <button
      class="ghost icon small"
      aria-label="Remove site {site.number}"
      on.click={pins.remove(site.number)}
    >
      <Icon name={icons.x}/>
    </button>
  }
}

view SiteName(site: Site) {
  <button
    class="plain site-name"
    aria-label="Go to site {site.number}"
    aria-current={pins.current == site.number}
    on.click={viewport.go_to_from_list(site.placement)}
  >
    <span class="pin-number">"{site.number}"</span>
    <span>
      "{site.placement.lander.label}, heading {site.placement.heading}°"
      <small>{words.position(site.placement.aim)}</small>
    </span>
  </button>
}
