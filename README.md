# Landing Ellipse Placer

A lander can come down anywhere in a long oval. This page lets you aim that oval over invented
terrain, and weigh its craters, slopes and boulder fields against the rover's drive to five science
targets. It runs in the browser, with no server. It's written in Stet, whose pages are experimental,
and it has only been tried in Chromium.

    stet run --watch    # serves it at http://127.0.0.1:8080
    stet test
    stet prove

## Using it

- **Aim** by dragging the oval or clicking the ground. **Turn** it by its arrows or the slider.
- **Zoom** and pan the map. If anything but a drag moves the aim out of view, or you go to a site that's
  out of view, the view centers on it, as nearly as the map's edges allow, at the same zoom. Otherwise
  the view stays where you put it.
- **Scroll** from beside, above or below the map, since a swipe on the map doesn't move the page. The
  map is never taller than the window, and always leaves a strip at least 44 px across to swipe. Going
  to a candidate or a pinned site scrolls the aim into the window, and so does moving it by an arrow
  key. Tabbing to the oval scrolls only as far as shows the whole map, and leaves the view alone.
- **Read** the risk, the stranded figure and the drives beside the map, and untick the targets that
  don't matter to you. The green circle, and the line under "Aimed at", show how far the safe ground
  runs around the aim.
- **Look for a site** on the *Risk map* and *Driving* layers, or let *Find safer ground* slide the
  oval to a better spot nearby. *Fly 100 landings* scatters a random batch over it.
- **Search the map** for up to five separate sites that fit a risk ceiling even off aim, and for the
  safest. Choose one from the list or the map to move the oval there, or *Pin all*.
- **Pin** sites to compare them in a table and a chart. Each region holds 20, saved in your browser.
- The arrows by the region's name go to another region. The address holds the region, the placement,
  the ticks, the aim error and the ceiling, so a link shows the same figures. *How it works* lists
  the keys.
- The map labels a target that's unreachable or mostly unreachable. Pins' numbers and candidates'
  marks are drawn over the targets.
- The page fits any window from 320 px wide.
- Toasts come at the left, under the layers' buttons, and a tall stack of them scrolls. With the page
  at its top, they never cover the masthead or the risk.

## What the figures mean

The brief left these open.

- The map is 24 by 16 km, in cells of 100 m. A cell is under the oval if its center is.
- Landings follow a bell curve that's cut off at the oval, three standard deviations out.
- A cell's class is the first that fits: unsurveyed, steep (over 20°), crater, boulder field (over
  12% rock), slope (over 10°), safe. Everything off the map is unsurveyed.
- The **risk** is the chance of any class but safe, rounded up to a tenth of a percent.
- The **clearance** is the distance from the aim to the nearest cell that isn't safe, whether or not
  it's under the oval. It's a straight line between the cells' centers, rounded down to 10 m. The panel
  names that cell's class, or of several that are exactly as near, the class that it lists first. An
  aim whose own cell isn't safe has no clearance. Unsurveyed ground ends a clearance, as does the map's
  edge.
- The map draws the clearance on every layer, as a thin, solid circle in the Safe color, which takes no
  clicks. Only the oval's current placement shows one. It depends on the region and the aim alone, and
  plays no part in a fit, a verdict or the search.
- The *Risk map* colors each cell by the risk of aiming there, with the current lander and heading.
- The rover steps to any of the eight cells around it, but never touches steep or unsurveyed ground,
  even at a corner. Moving in eight directions makes a drive up to 8% longer than a straight line.
- A target's **typical drive** is the weighted median over the safe landings, where a landing with
  no route counts as the longest. The target is *unreachable* if no safe landing has a route, and
  *mostly unreachable* if under half do. A site's drive is the mean for its ticked targets in reach.
- A target's row shows its range whenever nine tenths of the safe landings have a route. It also
  gives the share of the safe landings that are cut off, if any, rounded up, or as "<1%" if it's less.
- A site's **stranded** figure is the chance, out of all landings, of coming down on safe ground with
  no route to at least one of its ticked targets in reach. It's rounded up to a tenth of a percent.
  With no ticked target in reach it's "None", which sorts as the largest.
- One site **beats** another if it's no riskier, its risk plus its stranded figure is no higher, its
  drive is no longer, it reaches every ticked target that the other does, and it's better in one of
  those four ways. The two figures are added as they're shown. "None" is worse than any sum, and ties
  with itself. Drives are compared as they're shown too, to 0.1 km, though the search ranks them in
  meters. A verdict names the safest site that wins, then the one shown as nearest, then the first.
- On the chart, a dot or the ring is dashed if it reaches fewer ticked targets than another there.
- A saved pin whose heading is outside the corridor is shown and scored at the corridor's nearer side.
- A saved pin that can't be read, or that has the number or the placement of an earlier one in its
  region, is left out, and the others are kept. The comparison says so, in every region, until the
  next save, which keeps the old text under another key.

## Off aim, and the search

- The **aim error** is 0 to 1,000 m in steps of 100, and starts at 300. The **ceiling** is 0.0% to
  20.0% in tenths, and starts at 5.0%. Both are kept across regions. A link's value that's unreadable
  or not allowed gives the starting value.
- A typed ceiling may have trailing zeros, any script's digits, and a point or the reader's own decimal
  mark, but no thousands separator. One that's refused stays in the field, with "Enter 0.0 to 20.0, in
  tenths." The old ceiling holds, and *Search the map* starts nothing until it's put right.
- A placement's **off-aim risk** is the highest risk of the same lander and heading, aimed at any cell
  whose center is within the aim error of its aim, the edge included. Such an aim may lie off the map.
  It changes no verdict.
- Its **exposure** is its off-aim risk plus its own stranded figure, as they're shown. It **fits** if
  it has a ticked target in reach, and its exposure is at most the ceiling.
- The search needs a ticked target. It tries the current lander at every cell, **on the corridor's two
  ends and each multiple of 5° between them**, so a heading in between may do a little better.
- Placements that fit are ranked by most ticked targets in reach, then shortest typical drive in
  meters, lowest exposure, northmost, westmost and lowest heading. Candidate A is the first. Each next
  one, up to E, is the first whose aim is at least 2 km from every earlier candidate's.
- **Safest** is the first when exposure ranks before drive, so targets in reach still come first. It
  needn't keep its distance, and may repeat another.
- If nothing fits, the page offers the lowest ceiling that something would fit, or says that 20.0%
  wouldn't do.
- The search moves and pins nothing. *Pin all* pins the candidates in order, Safest last, and skips any
  that's already pinned. If there isn't room for all, it pins none.
- Changing the region, the lander, the ticks or either setting clears the candidates and ends a running
  search, and changing it back doesn't restore them. Moving, turning or pinning the oval does neither.
  Candidates aren't kept over a reload.

## Limits

- In about 6% of regions, a target other than the mesa's is cut off from the plain, such as the
  lakebed in 23 and the spring in 1191. The drives allow for it, and the terrain stays as it is.
- A placement that isn't pinned isn't kept. Going to another region, or clicking the ground, replaces
  it with no Undo.
- "Nothing fits" covers only the headings that the search tries. A site on a heading in between may fit.
- The clearance runs between cells' centers, so a hazard's edge can be up to about 70 m nearer.
- Two tabs that save at the same instant can lose a pin.
- If the connection goes silent, the Risk map or the terrain's picture may not come.
- A pinch with a finger on the oval drags it, and doesn't zoom.
- Close dots overlap on the chart, and can hide each other's numbers.
- High-contrast mode blanks the color keys.
- Two pins that were edited by hand aren't merged if the corridor turns them into the same placement.
  Both are listed, with the right figures.
- On a desktop, a search of region 1 takes under a second with the starting settings, and about 3 s
  with the largest oval and ceiling. With the connection dropped there may be no worker. The page then
  searches between frames, which takes two or three times as long, and far longer in a hidden tab.
- A drag can't start on a candidate's tag, unless the oval is on that candidate. On a small map, the
  tags of candidates that are close together may touch.
- A reload within 0.2 s of a change may lose that change.

## The rules, and what's proved

The claims are in site/src/rules/ and site/src/world/region.stet. They hold for any terrain, whenever
the code gives an answer. Three things are only tested, for every rule below:

- That the page gives the rule the current region, placement, ticks and settings.
- That the panel, the tables, the chart and the map show the rule's answer.
- That the page never panics or hangs.

| Rule | Proved | Also only tested |
|-|-|-|
| Unsurveyed ground is never counted as safe. | A cell is safe just when it was surveyed, isn't in a crater, and is within the slope and rock limits before any rounding. The risk includes the whole chance of unsurveyed ground, and is zero only if every cell under the oval is safe. | That the survey leaves its gaps unsurveyed, and measures the rest rightly. That no test landing on unsurveyed ground counts as safe. |
| A target that's cut off is reported as unreachable. | A target is unreachable just when no safe cell under the oval has a route to it. No route crosses steep or unsurveyed ground, and no route that exists is missed. Every region has all five targets, each on ground that the rover can cross. | The reason that the panel gives. |
| Every cell under the oval is counted in exactly one class. | Each is counted once, with its own class and weight, and no other cell is. The classes' counts add up to the cells. Their chances add up to 100%, and the hazards' to the risk. | That the oval points along its heading, and that the weights follow the bell curve. Every lander is tried on every heading. |
| The same placement always gives the same risk. | The risk depends on the terrain and the placement alone. For every cell, the Risk map works out the same risk as the panel. | That a reload, a link or a pin brings back the same placement. That a later version gives today's figures (see below). |
| A stranded figure of 0.0% means that every safe landing can drive to every ticked target in reach. | The figure is the chance that's described above, and is zero just then. It's "None" just when no ticked target is in reach. It doesn't count landings that are cut off from an unreachable or mostly unreachable target. | |
| The off-aim risk is never below the risk. | It's the highest risk of any aim within the error, on the map or off it. It equals the risk when there's no error, and never falls as the error grows. A site fits just when it has a ticked target in reach, and its exposure is at most the ceiling. | That the address keeps the settings. |
| Every cell whose center is nearer than the clearance is safe. | The clearance, and the class that ends it, are as described above. There's none just when the aim's own cell isn't safe. It depends on the terrain and the aim alone. It's measured between centers, so a hazard's edge can be up to about 70 m nearer. | That the panel lists the classes in the order that breaks a tie. |
| A search misses nothing on the headings that it tries. | Each candidate fits, and is the best that qualifies in the ranking above, as is Safest in its own. There are fewer than five only if no other qualifies. "Nothing fits" and the ceiling that's offered are exact for those headings, but a site on a heading in between may still fit. | That old candidates are cleared. |
| The oval only turns within the allowed directions. | An allowed heading is kept, and any other goes to the corridor's nearer side. A handle gives the allowed heading that's closest to the way it's pulled. | Working out that direction from the pointer. |

These are proved too:

- **Routes.** A route is a shortest one that the rover may drive, from a safe cell under the oval to the
  target. That it starts at the nearest such cell to the aim is only tested.
- **Drives.** A target's typical drive is the median that's described above. The range beside it covers
  the middle eight in ten safe landings, and is missing only if under nine in ten have a route. The
  share with a route is rounded down. The share that's cut off is rounded up or given as "<1%", and is
  missing only if no safe landing is cut off.
- **Verdicts.** One site beats another just when the rule above says so, and wins never go round in a
  circle. A site is unbeaten just when no other beats it, and otherwise the winner that's described above
  is named. Two sites that show the same risk, stranded figure and drive, and reach the same ticked
  targets, get the same verdict. Which dots are dashed is only tested.
- **The list of pins.** No two pins in a region share a number or a saved placement. Pinning or
  removing one changes no other in the list, and a new pin is refused only if the region is full.
  *Pin all* pins every site or none, and loses no pin and adds no other. The order that it pins in, and
  that it refuses only when there isn't room, are only tested.
- ***Find safer ground*** keeps the lander and the corridor. Each step is checked, as it's taken, to
  lower the risk. It runs out of steps only where no turn of a degree and no move of a cell is safer.
  It doesn't look for the safest site on the map.

**Keeping pins isn't proved.** Saving them, Undo, and reading past a damaged pin are only tested. If two
tabs save at the same instant, one's change can be lost. If the browser's storage is full or blocked,
the page says that it couldn't save, and the new pin goes at the next reload.

Page tests read back the figures, lists and drawings, and compare the risk and the medians with a
plain model in floats (site/src/model.tests). They try every short two-finger gesture that starts on
the ground, to see that a pan or a pinch never aims. They also check that a zoomed view follows the
aim through random runs of moves, and where the toasts are in 56 sizes of window.

Scrolling, widths and typed ceilings are only tested. Page tests swipe and go to sites in 14 sizes of
window, tab to the oval and press its arrows from drawn views, and look for anything that's too wide in
15 sizes. Touch is emulated, and no real phone has been tried.

The scripts in test/ need Python, and open the built site in Chromium. They check that a drag ends
even if its release is lost, that lines and labels are sharp as the map zooms, that a German browser
takes a decimal comma, and that the page draws and searches once the connection is refused. Only the
search is tried with a connection that goes silent. That dragging is smooth, during a search too, was
only measured by hand.

**Pins and links rely on a region's number always giving the same terrain.** Tests hold ten of the
9,999 regions, and every oval's weights, to recorded digests, and some links and pins to recorded
figures (site/src/published.tests). If one of those fails, people's saved sites have changed, so
don't just record it again. A change that touches none of those ten regions would get past them, so
after any change to world/, also run slow/every_region.stet, which holds all 9,999 to a digest.

## The code

| In site/src/ | |
|-|-|
| rules/ | The rules, with no vars or views. The search of the map is sweep.stet, which runs as Wasm |
| world/ | Invents a region and paints its relief, as Wasm |
| planner.stet | The page's state, from which every figure is derived |
| map/, panel/, finder/, sites/ | The map, the figures beside it, the search, and the pinned sites |

It uses Stet's look, icons, zoomable, data_table, dialog, toasts and shortcuts. These were left:

- **tabs,** since the layers recolor one map, and don't each have a panel.
- **panes,** since the map has a fixed shape, and is already as large as the window allows.
- **tooltips,** since the explanations have to work by touch. They're written out, or in the guide.
- **gestures,** for the oval. It reports pans and pinches, which zoomable already handles, and the
  oval has to know which of its parts is held.
- **data_table,** for the ground classes and the targets, which are a color key and a checklist in a
  fixed order.
