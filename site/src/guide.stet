// The dialog that explains the page's figures.
import widgets/dialog { Dialog }
import widgets/shortcuts
import ./keys
import ./rules/clearance { rounding_meters }
import ./rules/grid { cell_meters }
import ./rules/sweep { heading_step }
import ./rules/terrain { rover_slope_limit }

var is_open = false

pub fn open() { @is_open = true }

pub view Guide() {
  if @is_open {
    <Dialog class="guide" aria-labelledby="guide-title" on.close={@is_open = false}>
      <header>
        <h2 id="guide-title">"How it works"</h2>
        <button on.click={@is_open = false}>"Close"</button>
      </header>
      <div class="guide-columns">
        <div><Explanation/></div>
        <div>
          <h3>"Keys"</h3>
          <p>
            "Click the oval or tab to it, and the arrow keys move it by a cell, or by ten with Shift."
          </p>
          <shortcuts.Sheet commands={keys.commands}/>
        </div>
      </div>
    </Dialog>
  }
}

view Explanation() {
  <h3>"The oval"</h3>
  <p>
    "The lander may come down anywhere inside it, but is likeliest near the middle. "
    "The inner dashed ring holds half of all landings, and the outer one nine in ten."
  </p>
  <h3>"The risk"</h3>
  <p>
    "The ground is made up, in cells {cell_meters} m across. Each cell whose center is under the oval "
    "goes in one class, the first in the list that fits, and is weighted by its chance of being hit. "
    "The risk is the chance of any class but Safe, rounded up. Unsurveyed ground is never safe. "
    "The risk map tries an aim at every cell, with the current lander and heading."
  </p>
  <h3>"The clearance"</h3>
  <p>
    "The solid green circle shows how far the safe ground runs around the aim: to the nearest cell "
    "that isn't Safe, under the oval or not. Unsurveyed ground ends it too, as does the map's edge. "
    "It's measured in a straight line between the cells' centers, and rounded down to "
    "{rounding_meters} m. The panel names that cell's class, or the first in the list if several are "
    "exactly as near. An aim that isn't on safe ground has no clearance, and no circle. The clearance "
    "plays no part in a fit, a verdict or the search."
  </p>
  <h3>"The drive"</h3>
  <p>
    "The rover takes the shortest route that avoids unsurveyed ground and slopes over "
    "{rover_slope_limit}°. A target's typical drive is the median over the safe landings, and its bar "
    "covers the middle eight in ten. A landing with no route counts as the longest drive. "
    "The map draws each route from the nearest safe cell to the aim point that has one."
  </p>
  <h3>"Stranded landings"</h3>
  <p>
    "A target is in reach if at least half of the safe landings have a route to it. The stranded "
    "figure is the chance, out of all landings, of coming down on safe ground with no route to at "
    "least one ticked target in reach, rounded up. With no ticked target in reach, it's None."
  </p>
  <h3>"Off aim"</h3>
  <p>
    "The off-aim risk is the highest risk of the same lander and heading, aimed at any cell within "
    "the aim error, even one off the map. A site's exposure is that plus its own stranded figure, as "
    "they're shown. It fits if it has a ticked target in reach, and its exposure is at most the "
    "ceiling. None of this changes a verdict."
  </p>
  <h3>"The search"</h3>
  <p>
    "It tries the current lander at every cell, on the corridor's two ends and each multiple of "
    "{heading_step}° between them. Placements that fit are ranked by most ticked targets in reach, then "
    "shortest typical drive, lowest exposure, northmost, westmost and lowest heading. A is the first, "
    "and each next one, up to E, is the first that's at least 2 km from all those before it. Safest "
    "is the first when exposure ranks before drive, and may be near another, or the same. Changing "
    "the region, lander, ticks, aim error or ceiling clears the candidates."
  </p>
  <h3>"The comparison"</h3>
  <p>
    "One site beats another if it's no riskier, its risk plus stranded is no higher, its drive is no "
    "longer, it reaches every ticked target that the other does, and it's better in one of those "
    "ways. The two figures are added as they're shown, and None is worse than any sum. Drives are "
    "compared as they're shown too, to 0.1 km, though the search ranks them in meters."
  </p>
}
