// What the tables of candidates and of pinned sites have in common.
import extra/data_table { Column, column }
import ../map/viewport
import ./figures { Figure, Site }

// To sort by these, a table's rows need a field with each figure's name.
pub fn figure_columns(sortable: Bool = false) -> List<Column> {
  Figure.all.map(
    it => column(it.name, it.label, sortable: sortable, numeric: true, has_data: sortable)
  )
}

pub view FigureCell(site: Site, figure: Figure) {
  <span class="figure {figure.class}">{site.shown(figure)}</span>
}

// A row's name, which goes to its site. `children` is the tag or the number that marks it on the
// map.
pub view SiteButton(site: Site, summary: Str, detail: Str, children: view(), ...button) {
  <button class="plain site-button" on.click={viewport.go_to_from_list(site.placement)} ...>
    children()
    <span>{summary}<small>{detail}</small></span>
  </button>
}
