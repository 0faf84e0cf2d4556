# Reviews

## 2027-01-09, at 2aa273a

No wrong risk, drive, clearance, verdict or candidate was found. There are three bugs, none in a figure.

### What was tried

All of it was on the built site, in headless Chromium.

- A separate model, which read the terrain from the Hazards layer, agreed with the panel on 240
  placements in 12 regions, including the map's edges and the mesas. It also agreed with five whole
  searches, over all three landers and aim errors from 0 to 1,000 m.
- About 2,250 random clicks, drags, keys, searches, pins, removals, Undos and changes of region. After
  every sixth, the panel and both tables matched the model, and nothing had panicked.
- Huge and malformed links, odd typed ceilings, double clicks, Back, twelve removals and then their
  Undos, and the largest search with 20 pins (under 3 s).
- Saved pins that were cut short or damaged, storage that was full or denied, and two tabs. The page
  said so whenever it couldn't read or save.
- A connection that's refused or silent, and phones from 320 to 390 px wide, with touch and without.

### Bugs, worst first

**1. If the connection goes silent, the Risk map never comes.**

- *Input:* Serve the site with `Cache-Control: no-cache`, open `/`, and wait for the fine picture. Have
  the server stop answering without closing its connections, as the "silent" case of
  test/offline_search.py does. Press *Next region*, and half a second later, *Risk map*.
- *Right answer:* The Risk map within seconds. It needs nothing from the host, and README.md said that
  the page draws once the connection has dropped. With the connection refused, it takes 0.2 s.
- *What it did:* It still said "Working it out…" after 200 s, with no colors and no error. A search on
  that same page then finished in 2.4 s. In other runs the terrain's picture didn't come either: after
  four quick changes of region, and with the connection silent from just after the page opened. The Risk
  map did come when the host let the browser cache its files for a year.

**2. On a touch phone 360 px wide, the figures run off the screen, and the page scrolls sideways.**

- *Input:* `?region=23&x=164&y=60`, or `/`, at 360 by 740 with touch on
  (`Emulation.setTouchEmulationEnabled`). The font was Liberation Sans, which is as wide as Arial.
- *Right answer:* The page fits. Case 8 of the clearance's ticket says that on a phone 360 px wide,
  "the page doesn't scroll sideways".
- *What it did:* The page is 363 px wide, and a swipe moves it. The panel loses its right margin, and the
  screen's edge cuts the "%" of the risk, the off-aim risk and each class's chance. It fits at 375 px,
  and at 360 px without touch, which is what the tests try.

**3. An allowed ceiling is refused if it's typed with a trailing zero, and no refusal says what's allowed.**

- *Input:* Type `2.50` or `5.00` as the ceiling, and press Enter. Then try `25`.
- *Right answer:* A search at 2.5% or 5.0%, since README.md allows those, and `?ceiling=2.50` gives
  2.5%. For `25`, the field's own message, "Enter 0.0 to 20.0, in tenths."
- *What it did:* All three give only "This isn't valid.", and no search. Neither the field nor *How it
  works* gives the range.

### For the owner to decide

Each of these follows README.md or a claim, but could hurt a user.

1. **Should "Nothing fits" say that it only tried every fifth degree?** Open
   `?region=2&x=106&y=14&heading=99&ceiling=1.1` and search. The panel says "Fits", while the search says
   "Nothing fits 1.1%. The lowest ceiling that something would fit is 1.2%." An analyst could report
   that no site meets the ceiling. On the page, only *How it works* mentions the headings.
2. **Should the clearance stop at a hazard's edge?** It's measured to the cell's center, as the ticket
   asks, so it can overstate the room by up to about 70 m. `?x=128&y=45` reads "Safe for 100 m", where
   the crater's cell begins 50 m away, and the green circle runs into it.
3. **Is it acceptable that two tabs can lose a pin?** When each pinned a different site at the same
   instant, only one was kept, three times out of three. At 20 ms apart, both were. That's hard to do by
   hand, but README.md called it proved that pinning changes no other pin.
4. **Should an unpinned placement survive a look at another region?** From `?x=136&y=39&heading=85`,
   *Next region* and then *Previous region* gives the starting placement, with no Undo. README.md lists
   this as a limit.

## 2027-01-09, at 5f9ea06

A second review of the same code, which looked where the one above didn't. It found no wrong figure and
no lost pin. There are two more bugs, both in where the page scrolls. The three above weren't tried again.

### What was tried

All of it was on the built site, in headless Chromium. Touch was emulated.

- All 9,999 regions, opened in the page. None panicked, and the ground, targets and corridors that it
  drew match the digest in slow/every_region.stet.
- What the map draws, in 15 regions. A separate model agreed with every cell of the Driving layer for
  each target, and with 729 routes, including where each starts. At 192 aims, the Risk map's color and
  the targets' labels agreed with the panel.
- Sorting 20 pins by each column, both ways. 30,000 test landings on three placements, which came within
  0.3 points of the risk.
- The keyboard: Tab, F8, and the shortcuts in fields, in the guide and during a drag. *Find safer ground*
  with a change of region or a drag, and its Undo. Coming Back after the saved pins had changed.
- Taps, swipes and pinches, on phones held both ways, and swipes on tablets. A zoomed map, and
  high-contrast colors.
- A host that's slow, that drops only the Wasm, or that answers with an error or a login page. A tab
  that's frozen during a search. The Risk map and the candidates came whenever they were asked for.
- A long session of 360 regions, 95 searches and 120 turns of the Risk map, with no error. Each cancelled
  search kept about 0.8 MB, which is too little to count as a bug. With 20 Ballistic pins and the largest
  aim error, no frame of a drag took over 27 ms.

### Bugs, worst first

**1. On a phone held sideways, choosing a site hides the oval, and the page then won't scroll.**

- *Input:* Open `/` at 844 by 390 with touch on. Tap *Search the map*, and then candidate E in the list.
  Swipe up or down.
- *Right answer:* The oval is in sight, and a swipe leads on to the figures or back to the list. The
  search's ticket says that it "must all be usable by keyboard and on a phone".
- *What it did:* The map is 547 px tall, and its southern part fills the screen. E's aim is about 70 px
  above the top. A swipe on the map scrolls nothing, with one finger or two, so the risk, the list and the
  oval are all out of reach. Only a swipe from the outer 2 px of the screen's side, or from the zoom
  buttons, moved the page. Going to a pinned site ends on the same screen. It's the same at 932 by 430.
  At 667 by 375 the page is stuck too, though E's aim is just in sight.

**2. Tabbing to the oval on a zoomed map can scroll the whole map out of the window.**

- *Input:* In a window 1,280 by 900, open `?x=230&y=150`, and search, which makes the page longer. Scroll
  back to the top, press *Zoom in* twice, and then Shift+Tab, which goes to the oval. Press the left
  arrow three times.
- *Right answer:* The map stays in the window, and the first arrow brings the aim into view. *How it
  works* says to tab to the oval, and README.md says that the view follows an aim that the keys move.
- *What it did:* The page jumped down 761 px, leaving the map and the risk above the window. The arrows
  moved the aim three cells, unseen, and the page stayed there. Without the search, `?x=200&y=140` jumps
  390 px, which hides the risk and half of the map.

### For the owner to decide

1. **Should a verdict turn on a difference in drive that isn't shown?** Drives are compared in meters, but
   shown to 0.1 km. Pin `?x=134&y=39&heading=85` and `?x=135&y=39&heading=85`. Every figure in the two rows
   is the same, yet the second is "Beaten by site 1". Pin `?x=134&y=41&heading=85` in place of the second,
   and it's "Unbeaten" at 1.3% against 0.8%, with both at 7.0 km. By the rule that the page gives, both
   verdicts look wrong.
2. **Should a pinch that touches the oval zoom the map?** If either finger lands on the oval, it drags the
   oval, and nothing zooms. From `/` on a phone 390 px wide, spreading two fingers on it by 50 px each moved
   the aim 3.3 km, with no Undo. The tests ask for this, but the oval is what people will want to zoom in on.
3. **Should the chart keep its dots apart?** From `/`, search and *Pin all*. The oval's own 35.3% sets the
   scale, so the six dots overlap, and site 2's number can't be read.
4. **Should the color keys survive high-contrast mode?** With `forced-colors: active`, the map keeps its
   colors, but the swatches for the ground classes and the Risk map go blank, so nothing says what a color
   means.
