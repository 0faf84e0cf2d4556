# Landing Ellipse Placer

A lander can come down anywhere in a long oval, so whoever plans its landing has to choose where the
whole oval goes. This page lets you aim and turn that oval over invented terrain. It weighs the chance of
hitting a crater, a slope or a boulder field against a rover's drive to five science targets, and it can
search the map for good sites and compare them.

It runs in the browser, with no server, and is written in Stet.

## Start it, and choose a site

Run this in the project's folder, and open http://127.0.0.1:8080.

    stet run --watch

1. **Read the first placement.** The page opens on region 1, Tamarisk Terra. The panel beside the map
   gives a landing risk of 35.3%, which is the chance of coming down on ground that isn't known to be
   safe. The rover's typical drive is 7.8 km. It can reach four of the five targets, but cliffs cut off
   Mesa caprock.

2. **See why it won't do.** The aim itself may be out by as much as the *aim error*, here 300 m, which
   could raise the risk to 40.0%. That's the *off-aim risk*. A lander may also come down safely but be
   *stranded*, with no route to a target that's otherwise in reach. Here that chance is 0.0%. The two add
   up to an *exposure* of 40.0%. The most that you'll accept is the *ceiling*, here 5.0%, so the panel
   says "Doesn't fit".

3. **Press *Search the map*,** below the map. The page says "Found 5 separate sites that fit 5.0%, and
   the safest." It lists those six *candidates*, as A to E and Safest, and marks them on the map.

4. **Press *Pin all*.** If nothing was pinned before, A to E become sites 1 to 5, and Safest becomes
   site 6. *Pinned sites* lists them from the safest. Each fits, is 0.0% stranded, and has 4 of 5 targets
   in reach.

   | Site | Risk | Off aim | Typical drive | Verdict |
   |-|-|-|-|-|
   | 6 | 0.9% | 1.6% | 7.1 km | Unbeaten |
   | 2 | 2.5% | 4.7% | 7.3 km | Beaten by site 6 |
   | 4 | 3.3% | 4.7% | 8.2 km | Beaten by site 6 |
   | 5 | 3.4% | 4.7% | 8.8 km | Beaten by site 6 |
   | 3 | 3.5% | 5.0% | 7.7 km | Beaten by site 6 |
   | 1 | 4.1% | 5.0% | 6.9 km | Unbeaten |

5. **Choose between the unbeaten sites.** Site 6 beats four others, since it's both safer and nearer to
   the targets. Site 1 has a shorter drive still, by 0.2 km, but over four times the risk. Click site 6
   in the table, and the oval goes there. The panel now reads 0.9% and "Fits", and *Copy link* gives you
   an address that opens on that site.

To explore by hand, drag the oval or click the ground, and turn it by its arrows or the slider. Untick
the targets that don't matter to you, and use the arrows by the region's name to go to another of the
9,999 regions. *How it works* lists the keys.

## What is proved, and what is only tested

Stet's compiler proves claims about the code for every input. These hold for any terrain, whenever the
code gives an answer. [The rules](#the-rules) below define each figure.

**Unsurveyed ground is never counted as safe.** A cell is safe just when it was surveyed, isn't in a
crater, and is within the slope and rock limits before any rounding. The risk includes the whole chance
of unsurveyed ground, and is zero only if every cell under the oval is safe. It's only tested that the
survey leaves its gaps unsurveyed and measures the rest rightly, and that no test landing on unsurveyed
ground counts as safe.

**Every cell under the oval is counted in exactly one class.** Each is counted once, with its own class
and weight, and no other cell is. The classes' counts add up to the cells. Their chances add up to 100%,
and the hazards' chances to the risk. It's only tested that the oval points along its heading, and that
the weights follow the bell curve.

**The same placement always gives the same risk.** The risk depends on the terrain and the placement
alone, and the Risk map works out that same risk for every cell. It's only tested that a reload, a link
or a pin brings back the same placement, and that a later version gives today's figures.

**A target that's cut off is reported as unreachable.** It's unreachable just when no safe cell under
the oval has a route to it, and no route that exists is missed. Every region has all five targets, each
on ground that the rover can cross. The reason that the panel gives is only tested.

**A route is a shortest one that the rover may drive,** from a safe cell under the oval to the target.
It's only tested that it starts at the nearest such cell to the aim.

**A target's typical drive follows its rule,** as do its range and the shares that are cut off or have a
route.

**The stranded figure follows its rule.** It's 0.0% just when every safe landing can drive to every
ticked target in reach.

**The off-aim risk and the fit follow their rules.** The off-aim risk equals the risk when there's no aim
error, and never falls as the error grows.

**Every cell whose center is nearer than the clearance is safe.** The clearance, and the class that ends
it, follow their rule. It's only tested that the panel lists the classes in the order that breaks a tie.

**The oval only turns within the allowed directions.** An allowed heading is kept, and any other goes to
the nearer of the two limits. An arrow that's pulled gives the allowed heading that's closest to that
direction. Working out the direction from the pointer is only tested.

**A search misses nothing on the headings that it tries.** Each candidate fits, and is the first that
qualifies in its ranking. There are fewer than five only if no other qualifies. "Nothing fits" is exact,
as is the ceiling that's then offered. All this is proved against `prospect_at`, a plain function that
works out one placement's figures. The panel calls the same rules for the risk, the drives, the stranded
figure and the off-aim risk, but puts them together in its own code. So it's only tested that the search
agrees with the panel.

**Verdicts follow their rule,** including which winner is named, and wins never go round in a circle.
Two sites that show the same risk, stranded figure and drive, and reach the same ticked targets, get the
same verdict.

**No two pins in a region share a number or a saved placement.** Pinning or removing one changes no other
in the list, and a new pin is refused only if the region is full. *Pin all* pins every site or none, and
it loses no pin and adds no other. It's only tested that it pins in order, and that it refuses only when
there isn't room. Saving the list, Undo, and reading past a damaged pin are only tested too.

***Find safer ground* keeps the lander and the allowed directions.** It runs out of steps only where no
turn of a degree and no move of a cell is safer. Each step is checked, as it's taken, to lower the risk.

**Everything else is only tested.** That includes whether the page gives each rule the current region,
placement, ticks and settings, whether it shows the rule's answer, and whether it ever panics or hangs.
It also includes links, typed ceilings, the chart, gestures, scrolling and layout. That dragging is
smooth, during a search too, was only measured by hand.

## The rules

### The ground and the risk

- The map is 24 by 16 km, in cells of 100 m. A cell's class is the first of these that fits: unsurveyed,
  steep (over 20°), crater, boulder field (over 12% rock), slope (over 10°), safe. Everything off the map
  is unsurveyed.
- A **placement** is a lander, an aim and a heading. The lander sets the oval's size, and the heading
  keeps to the region's **corridor** of allowed directions.
- A cell is under the oval if its center is. Landings follow a bell curve that's cut off at the oval,
  three standard deviations out.
- The **risk** is the chance of any class but safe, rounded up to a tenth of a percent. The *Risk map*
  colors each cell by the risk of aiming there, with the current lander and heading.
- *Find safer ground* slides the oval to a safer placement nearby. It doesn't look for the safest on the
  map.
- *Fly 100 landings* scatters a random batch of test landings. The last batch is shown whenever the oval
  is where it was flown.

### The clearance

- The **clearance** is the distance from the aim to the nearest cell that isn't safe, whether or not
  that's under the oval. So unsurveyed ground ends it, as does the map's edge. It's a straight line
  between the cells' centers, rounded down to 10 m. An aim whose own cell isn't safe has none.
- The panel gives it under "Aimed at", and names that cell's class. If several are exactly as near, it
  names the class that it lists first.
- The map draws it on every layer, for the current placement only, as a thin, solid circle in the Safe
  color. The circle takes no clicks.
- It depends on the region and the aim alone, and plays no part in a fit, a verdict or the search.

### Drives and stranded landings

- The rover steps to any of the eight cells around it, but never touches steep or unsurveyed ground, even
  at a corner. The *Driving* layer colors each cell by its drive to one target.
- A target's **typical drive** is the weighted median over the safe landings, where a landing with no
  route counts as the longest.
- A target is *unreachable* if no safe landing has a route, and *mostly unreachable* if under half do.
  The map labels both kinds. Any other target is **in reach**, and a site's drive is the mean for its
  ticked targets in reach.
- A target's row gives the range of the middle eight in ten safe landings, whenever nine in ten have a
  route. If any are cut off, it gives their share, rounded up, or as "<1%" if it's less than that. A
  mostly unreachable target's row gives the share that has a route, rounded down.
- A site's **stranded** figure is the chance, out of all landings, of coming down on safe ground with no
  route to at least one of its ticked targets in reach. So a target that's out of reach strands nobody.
  The figure is rounded up to a tenth of a percent. With no ticked target in reach it's "None", which
  sorts as the largest.

### The settings, and whether a site fits

- The **aim error** is 0 to 1,000 m in steps of 100, and starts at 300. The **ceiling** is 0.0% to 20.0%
  in tenths, and starts at 5.0%. Both are kept across regions.
- A placement's **off-aim risk** is the highest risk of the same lander and heading, aimed at any cell
  whose center is within the aim error of its aim, the edge included. Such an aim may lie off the map.
- Its **exposure** is its off-aim risk plus its own stranded figure, as they're shown. It **fits** if it
  has a ticked target in reach, and its exposure is at most the ceiling.
- A typed ceiling may have trailing zeros, any script's digits, and a point or the reader's own decimal
  mark. It may not have a thousands separator, even with an exponent.
- A ceiling that's refused stays in the field, with "Enter 0.0 to 20.0, in tenths." The old ceiling
  holds, and *Search the map* starts nothing until the field is put right.

### The search

- The search needs a ticked target. It tries the current lander at every cell, on the corridor's two ends
  and each multiple of 5° between them. It moves and pins nothing.
- Placements that fit are ranked by most ticked targets in reach, then shortest typical drive in meters,
  lowest exposure, northmost, westmost and lowest heading. Candidate A is the first. Each next one, up to
  E, is the first whose aim is at least 2 km from every earlier candidate's.
- **Safest** is the first when exposure ranks before drive, so targets in reach still come first. It
  needn't keep its distance, and may repeat another candidate.
- If nothing fits, the page offers the lowest ceiling that something would fit, or says that 20.0%
  wouldn't do.
- Changing the region, the lander, the ticks or either setting clears the candidates and ends a running
  search, and changing it back doesn't restore them. Moving, turning or pinning the oval does neither.
  Candidates aren't kept over a reload.

### Pins and verdicts

- Each region holds 20 pins, which are saved in your browser.
- *Pin all* pins the candidates in order, Safest last, and skips any that's already pinned. If there
  isn't room for all, it pins none.
- One site **beats** another if it's worse in none of four ways, and better in one. The four are its
  risk, its risk plus its stranded figure, its drive, and the ticked targets that it reaches, where
  missing any that the other reaches is worse. The off-aim risk plays no part.
- A verdict goes by the figures as they're shown, so it compares drives to 0.1 km. A stranded figure of
  "None" is worse than any sum, and ties with itself.
- A site is unbeaten if no other beats it. Otherwise its verdict names the safest site that does, then
  the one shown as nearest, then the first.
- On the chart, a site's dot or the oval's ring is dashed if it reaches fewer ticked targets than another
  there.
- A saved pin whose heading is outside the corridor is shown and scored at the corridor's nearer side.
- A saved pin that can't be read, or that has the number or the placement of an earlier one in its
  region, is left out, and the others are kept. The comparison says so, in every region, until the next
  save, which keeps the old text under another key.

### Links

- The address holds the region, the placement, the ticks, the aim error and the ceiling, so a link shows
  the same figures.
- A link's setting that's unreadable or not allowed gives the starting value. Unlike a typed ceiling, a
  link's can't have a decimal comma or another script's digits.

### The map and the window

- The map zooms and pans. If anything but a drag moves the aim out of view, or you go to a site that's
  out of view, the view centers on it, as nearly as the map's edges allow, at the same zoom. Otherwise
  the view stays where you put it.
- Going to a candidate or a pinned site from its list scrolls the whole map into the window. Going to it
  by its mark on the map, or moving the aim by an arrow key, scrolls only as far as shows the aim.
  Tabbing to the oval scrolls only as far as shows the whole map, and leaves the view alone.
- A swipe on the map doesn't scroll the page. So the map is never taller than the window, and always
  leaves a strip at least 44 px across to swipe, beside it, above it or below it.
- The page fits any window from 320 px wide.
- Pins' numbers and candidates' marks are drawn over the targets.
- Toasts, the page's brief notices, come at the left, under the layers' buttons, and a tall stack of them
  scrolls. With the page at its top, they never cover the masthead or the risk.

## Limits

These bear on the figures:

- The search skips the headings between those that it tries. A site on one of them may do a little
  better, or may fit when the search says "Nothing fits".
- The clearance runs between cells' centers, so a hazard's edge can be up to about 70 m nearer.
- Moving in eight directions makes a drive up to 8% longer than a straight line.
- In about 6% of regions, a target other than the mesa's is cut off from the plain, such as the lakebed
  in 23 and the spring in 1191. The drives allow for it.

These can lose your work:

- A placement that isn't pinned isn't kept. Going to another region, or clicking the ground, replaces it
  with no Undo.
- A pinch with a finger on the oval drags it, and doesn't zoom.
- A reload within 0.2 s of a change may lose that change.
- Two tabs that save at the same instant can lose a pin.
- If the browser's storage is full or blocked, the page says that it couldn't save, and the new pin goes
  at the next reload.

These bear on how the page looks and runs:

- Stet's pages are experimental, and this one has only been tried in Chromium. Touch was emulated, and no
  real phone has been tried.
- On a desktop, a search of region 1 takes under a second with the starting settings, and about 3 s with
  the largest oval and ceiling. If the connection has dropped, the page may have to search between
  frames, which takes two or three times as long, and far longer in a hidden tab.
- If the connection goes silent, the Risk map or the terrain's picture may not come.
- Close dots overlap on the chart, and can hide each other's numbers. On a small map, the tags of close
  candidates may touch.
- A drag can't start on a candidate's tag, unless the oval is on that candidate.
- High-contrast mode blanks the color keys.
- Two pins that were edited by hand aren't merged if the corridor turns them into the same placement.
  Both are listed, with the right figures.

## The code

| In site/src/ | What it holds |
|-|-|
| rules/ | The rules and their claims, with no vars or views. The search is sweep.stet, which runs as Wasm. |
| world/ | Code that invents a region and paints it, as Wasm. region.stet has the rest of the claims. |
| planner.stet | The page's state, from which every figure is derived. |
| map/ | The map. viewport.stet decides when the view follows the aim, and when the page scrolls to it. |
| panel/ | The figures beside the map. |
| finder/ | The two settings, the running search and its candidates. |
| sites/ | The pins and their comparison. figures.stet writes a site's figures, for the panel and both tables. |

These commands prove the claims, and run the tests and the scripts:

    stet prove
    stet test --scripts

A rule's tests are beside it. The page's tests are directly in site/src/, with a file for each subject,
and example.tests follows the example above. They share the helpers in steps.tests and sight.tests, and
compare the page's figures with a plain model in model.tests.

The scripts in test/ need Python, and open the built site in Chromium. They check that a drag ends even
if its release is lost, that lines and labels are sharp as the map zooms, that a German browser takes a
decimal comma, and that the page draws and searches once the connection is refused. Only the search is
tried with a connection that goes silent.

**Pins and links rely on a region's number always giving the same terrain.** Tests hold ten of the
regions, and every oval's weights, to recorded digests, and published.tests holds some links and pins to
recorded figures. If one of those fails, people's saved sites have changed, so don't just record it
again. A change that touches none of those ten regions would get past them, so after any change to
world/, also run slow/every_region.stet, which holds all of the regions to a digest.

The page uses Stet's look, icons, zoomable, data_table, dialog, toasts and shortcuts. It leaves these:

- **tabs** aren't used, since the layers recolor one map, and don't each have a panel.
- **panes** aren't used, since the map has a fixed shape, and is already as large as the window allows.
- **tooltips** aren't used, since the explanations have to work by touch. They're written out, or in the
  guide.
- **gestures** isn't used for the oval. It reports pans and pinches, which zoomable already handles, and
  the oval has to know which of its parts is held.
- **data_table** isn't used for the ground classes or the targets, which are a color key and a checklist
  in a fixed order.
