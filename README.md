# Landing Ellipse Placer

A lander can come down anywhere in a long oval. This page lets you aim that oval over invented
terrain, and weigh its craters, slopes and boulder fields against the rover's drive to five science
targets. It runs in the browser, with no server. It's written in Stet, whose pages are experimental,
and it has only been tried in Chromium.

    stet run --watch    # serves it at http://127.0.0.1:8080
    stet test
    stet prove

## Using it

- **Aim** by dragging the oval or clicking the ground. **Turn** it by its arrows or the slider.
- **Read** the risk and the drives beside the map, and untick the targets that don't matter to you.
- **Look for a site** on the *Risk map* and *Driving* layers, or let *Find safer ground* slide the
  oval to a better spot nearby. *Fly 100 landings* scatters a random batch over it.
- **Pin** sites to compare them in a table and a chart. Each region holds 20, saved in your browser.
- The arrows by the region's name go to another region. The address holds the region, the placement
  and the ticks, so a link shows the same figures. *How it works* lists the keys.

## What the figures mean

The brief left these open.

- The map is 24 by 16 km, in cells of 100 m. A cell is under the oval if its center is.
- Landings follow a bell curve that's cut off at the oval, three standard deviations out.
- A cell's class is the first that fits: unsurveyed, steep (over 20°), crater, boulder field (over
  12% rock), slope (over 10°), safe. Everything off the map is unsurveyed.
- The **risk** is the chance of any class but safe, rounded up to a tenth of a percent.
- The rover steps to any of the eight cells around it, but never touches steep or unsurveyed ground,
  even at a corner. Moving in eight directions makes a drive up to 8% longer than a straight line.
- A target's **typical drive** is the weighted median over the safe landings, where a landing with
  no route counts as the longest. The target is *unreachable* if no safe landing has a route, and
  *mostly unreachable* if under half do. A site's drive is the mean for its ticked targets in reach.
- One site **beats** another if it's no riskier, its drive is no longer, it reaches every ticked
  target that the other does, and it's better in one of those ways.

## The rules, and what's proved

The claims are in site/src/rules/. They hold for any terrain, and for every call that returns.

| Rule | Proved | Only tested |
|-|-|-|
| Unsurveyed ground is never counted as safe. | A cell is safe just when it has a reading that's within every limit. The risk is at least the unsurveyed share of the weight, and is zero only if every cell under the oval is safe. | That the survey leaves its gaps without readings, and measures slopes rightly. |
| A target that's cut off is reported as unreachable. | If ground that the rover can't cross fences a target in, no cell outside has a distance to it. A cell that has a route always has a distance, and no route is shorter. A target is unreachable just when no safe cell under the oval has a distance. | That the panel and the map say so. |
| Every cell under the oval is counted in exactly one class. | Each cell under the oval is listed once, with its own class, and no other cell is. The classes' counts add up to the cells. Their chances add up to 100%, and the hazards' to the risk. | That the oval points along its heading, and that the weights follow the bell curve. |
| The same placement always gives the same risk. | The risk is a function of the terrain and the placement alone. | That a region's number always gives the same terrain, and that the page shows the same figures after other moves, a reload, a link or a pin. |
| The oval only turns within the allowed directions. | A plan's heading is always in its corridor, and an allowed heading is kept as it was asked for. | That the page gives each plan its region's corridor, and the handles' geometry. |

These are proved too:

- A route that's found is one that the rover may drive, and is as long as its first cell's distance.
- A target's typical drive is the median that's described above. The range beside it and the percent
  that are cut off are only tested.
- No site is beaten by one that's riskier, has a longer drive or misses one of its targets. Of two
  with the same drives, the safer wins. The other ways to win are only tested.
- No two pins in a region share a number or a placement, and pinning or removing one loses no other.

Each step of *Find safer ground* is checked to lower the risk. It doesn't look for the safest site
on the map.

Nothing is proved about what's drawn. Page tests read back the figures, lists and drawings, and
compare the risk and the medians with a plain model in floats (site/src/model.tests).

## The code

| In site/src/ | |
|-|-|
| rules/ | The rules, with no vars or views |
| world/ | Invents a region and paints its relief, as Wasm |
| planner.stet | The page's state, from which every figure is derived |
| map/, panel/, sites/ | The map, the figures beside it, and the pinned sites |

It uses Stet's look, icons, zoomable, data_table, dialog, toasts and shortcuts. These were left:

- **tabs,** since the layers recolor one map, and don't each have a panel.
- **panes,** since the map has a fixed shape, and is already as large as the window allows.
- **tooltips,** since the explanations have to work by touch. They're written out, or in the guide.
- **gestures,** for the oval. It reports pans and pinches, which zoomable already handles, and the
  oval has to know which of its parts is held.
- **data_table,** for the ground classes and the targets, which are a color key and a checklist in a
  fixed order.
