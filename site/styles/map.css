/* Lengths inside the map's SVG are in cells. */
.map-frame {
  position: relative;
  container-type: inline-size;
  overflow: hidden;
  border-radius: var(--radius);
  user-select: none;
}

#aim-band {
  position: absolute;
  inset: max(0px, var(--aim) - 2rem) 0 max(0px, 100% - var(--aim) - 2rem);
  pointer-events: none;
}

.map {
  /* Lines and markers keep their size on the screen as the map zooms. */
  --size: 1;
  --unit: calc(var(--size) / var(--zoom));
  position: relative;
  width: 100cqw;
  aspect-ratio: 3 / 2;
  background: #a4765a;
}

@container (width < 44rem) { .map { --size: 1.35 } }
@container (width < 30rem) { .map { --size: 2 } }

.map > * { position: absolute; inset: 0; width: 100%; height: 100% }

/* The board is redrawn all through a drag, so it has a layer of its own. Asking for that with
   `transform` would have the browser stretch the layer's pixels as the map zooms. */
#board { will-change: opacity; cursor: crosshair; touch-action: none }
.marker { scale: var(--unit) }

.map text {
  fill: white;
  font-size: 3.3px;
  font-weight: 600;
  text-anchor: middle;
  stroke: #17110fd9;
  stroke-width: 0.8px;
  stroke-linejoin: round;
  paint-order: stroke;
}

/* The ground gives up some of its color, so that a layer's colors can be read. */
.map canvas { transition: filter 0.25s }
.shows-hazards canvas { filter: saturate(0.88) }
:is(.shows-risk, .shows-driving) canvas { filter: grayscale(1) contrast(1.3) }

.bands { opacity: 0.62; shape-rendering: crispEdges; transition: opacity 0.2s }
.bands.stale { opacity: 0.2 }
.bands path { fill: var(--band) }
.hazards path { fill: var(--ground); opacity: 0.42 }
.gaps path { fill: url(#hatch) }
.counted path { fill: var(--ground); opacity: 0.85 }
.counted .ground-safe { opacity: 0.26 }
.counted .ground-unsurveyed { opacity: 0.55 }
:is(.shows-risk, .shows-driving) .counted .ground-safe { opacity: 0 }

.oval, .scale-bar { fill: none; stroke: white; stroke-width: calc(0.3px * var(--unit)) }
.oval .casing { stroke: #17110f99; stroke-width: calc(1.1px * var(--unit)) }
.oval .ring { stroke-width: calc(0.2px * var(--unit)); stroke-dasharray: 0.8 0.8; opacity: 0.8 }
.oval .corridor { stroke-width: calc(1.5px * var(--unit)); stroke-linecap: round; opacity: 0.35 }

/* The dark casing sets the circle off from the layers' own greens. */
.clearance-circle { fill: none; stroke: var(--ground); stroke-width: calc(0.45px * var(--unit)); pointer-events: none }
.clearance-circle .casing { stroke: #17110fb3; stroke-width: calc(0.9px * var(--unit)) }

#oval { fill: transparent; stroke-width: calc(0.5px * var(--unit)); outline: none }
#oval:focus-visible { stroke-width: calc(1px * var(--unit)) }

/* Tabbing to the oval scrolls the page to it, though it may be far outside a zoomed map's frame. With
   a margin that covers the frame from anywhere, the browser scrolls just as far as shows the frame. */
#oval:focus-visible { scroll-margin: 100000px }

#oval, .handle { cursor: grab }
.dragging :is(#board, #oval, .handle) { cursor: grabbing }

.handle circle { fill: white; stroke: #17110f99; stroke-width: 0.3px }
.handle .reach { fill: transparent; stroke: none }
.handle:hover .reach { fill: #ffffff40 }
.handle path { stroke: var(--ink); stroke-width: 0.55px; stroke-linecap: round; stroke-linejoin: round }

.routes, .target, .pin-mark, .scale-bar { pointer-events: none }
.routes { fill: none; stroke: var(--route); stroke-width: calc(0.4px * var(--unit)); stroke-linejoin: round }
.routes .casing { stroke: #17110f80; stroke-width: calc(0.95px * var(--unit)) }

.target path { fill: var(--route); stroke: var(--ink); stroke-width: 0.5px }
.target.cut-off path { fill: var(--ink); stroke: var(--alarm) }
.target.mostly-cut-off path { fill: var(--alarm) }
.target.left-out { opacity: 0.5 }
.map text.warning { fill: var(--alarm); font-size: 2.9px }

.pinned ellipse { fill: none; stroke: white; stroke-width: calc(0.25px * var(--unit)); stroke-dasharray: 1.4 1; opacity: 0.75 }
.pinned .marker { fill: transparent; cursor: pointer }
.pin-mark circle { fill: var(--pin); stroke: var(--ink); stroke-width: 0.5px }
.map :is(.pin-mark, .candidate-mark) text { fill: var(--ink); font-size: 3.1px; stroke: none }

/* Only a tag takes a click, and not while the oval is on its site, where it would hinder a drag. */
.candidate-mark { fill: var(--candidate); stroke: var(--ink); stroke-width: 0.4px; pointer-events: none }
.candidate-mark path { stroke: var(--candidate) }
.candidate-mark:not(.current) rect { pointer-events: auto; cursor: pointer }

.layer-bar { display: flex; flex-wrap: wrap; justify-content: space-between; align-items: center; gap: 0.5rem 1rem }
.hint { margin: 0; color: var(--muted-foreground); font-size: 0.9rem }
.key { display: flex; flex-wrap: wrap; align-items: center; gap: 0.25rem 0.6rem; font-size: 0.82rem }
.key select { width: auto; min-height: 0; height: 2rem; padding-block: 0; font-size: inherit }
.swatch { display: flex; align-items: center; gap: 0.25rem; white-space: nowrap }
.swatch::before { content: ""; width: 0.7rem; height: 0.7rem; border-radius: 2px; background: var(--band) }

.landings { pointer-events: none; stroke: var(--ink) }
.landings circle { fill: white; stroke-width: 0.2px }
.landings path { stroke-width: 0.45px; stroke-linecap: round }

@media (prefers-reduced-motion: no-preference) {
  .landings .marker { animation: touch-down 0.45s ease-in calc(var(--order) * 12ms) backwards }
}

@keyframes touch-down { from { scale: 5; opacity: 0 } }
