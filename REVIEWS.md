# Reviews

## 2027-01-09, at 2aa273a

No wrong risk, drive, clearance, verdict or candidate was found. There are three bugs, none in a figure.

### What was tried

All of it was on the built site, in headless Chromium.

- A separate model, which read the terrain from the Hazards layer, agreed with the panel on 240
  placements in 12 regions, including the map's edges and the mesas. It also agreed with five whole
  searches, over all three landers and aim errors from 0 to 1,000 m.
- About 2,250 random clicks, drags, keys, searches, pins, removals, Undos and changes of region. After
  every sixth, the panel and both tables matched the model, and nothing had panicked.
- Huge and malformed links, odd typed ceilings, double clicks, Back, twelve removals and then their
  Undos, and the largest search with 20 pins (under 3 s).
- Saved pins that were cut short or damaged, storage that was full or denied, and two tabs. The page
  said so whenever it couldn't read or save.
- A connection that's refused or silent, and phones from 320 to 390 px wide, with touch and without.

### Bugs, worst first

**1. If the connection goes silent, the Risk map never comes.**

- *Input:* Serve the site with `Cache-Control: no-cache`, open `/`, and wait for the fine picture. Have
  the server stop answering without closing its connections, as the "silent" case of
  test/offline_search.py does. Press *Next region*, and half a second later, *Risk map*.
- *Right answer:* The Risk map within seconds. It needs nothing from the host, and README.md said that
  the page draws once the connection has dropped. With the connection refused, it takes 0.2 s.
- *What it did:* It still said "Working it out…" after 200 s, with no colors and no error. A search on
  that same page then finished in 2.4 s. In other runs the terrain's picture didn't come either: after
  four quick changes of region, and with the connection silent from just after the page opened. The Risk
  map did come when the host let the browser cache its files for a year.

**2. On a touch phone 360 px wide, the figures run off the screen, and the page scrolls sideways.**

- *Input:* `?region=23&x=164&y=60`, or `/`, at 360 by 740 with touch on
  (`Emulation.setTouchEmulationEnabled`). The font was Liberation Sans, which is as wide as Arial.
- *Right answer:* The page fits. Case 8 of the clearance's ticket says that on a phone 360 px wide,
  "the page doesn't scroll sideways".
- *What it did:* The page is 363 px wide, and a swipe moves it. The panel loses its right margin, and the
  screen's edge cuts the "%" of the risk, the off-aim risk and each class's chance. It fits at 375 px,
  and at 360 px without touch, which is what the tests try.

**3. An allowed ceiling is refused if it's typed with a trailing zero, and no refusal says what's allowed.**

- *Input:* Type `2.50` or `5.00` as the ceiling, and press Enter. Then try `25`.
- *Right answer:* A search at 2.5% or 5.0%, since README.md allows those, and `?ceiling=2.50` gives
  2.5%. For `25`, the field's own message, "Enter 0.0 to 20.0, in tenths."
- *What it did:* All three give only "This isn't valid.", and no search. Neither the field nor *How it
  works* gives the range.

### For the owner to decide

Each of these follows README.md or a claim, but could hurt a user.

1. **Should "Nothing fits" say that it only tried every fifth degree?** Open
   `?region=2&x=106&y=14&heading=99&ceiling=1.1` and search. The panel says "Fits", while the search says
   "Nothing fits 1.1%. The lowest ceiling that something would fit is 1.2%." An analyst could report
   that no site meets the ceiling. On the page, only *How it works* mentions the headings.
2. **Should the clearance stop at a hazard's edge?** It's measured to the cell's center, as the ticket
   asks, so it can overstate the room by up to about 70 m. `?x=128&y=45` reads "Safe for 100 m", where
   the crater's cell begins 50 m away, and the green circle runs into it.
3. **Is it acceptable that two tabs can lose a pin?** When each pinned a different site at the same
   instant, only one was kept, three times out of three. At 20 ms apart, both were. That's hard to do by
   hand, but README.md called it proved that pinning changes no other pin.
4. **Should an unpinned placement survive a look at another region?** From `?x=136&y=39&heading=85`,
   *Next region* and then *Previous region* gives the starting placement, with no Undo. README.md lists
   this as a limit.
