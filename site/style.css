@import "stet/look";
@import "./styles/finder.css";
@import "./styles/map.css";
@import "./styles/panel.css";
@import "./styles/sites.css";
@import "./styles/table_parts.css";

@palette { color: #f0a35e; gray: cool }

:root {
  color-scheme: dark;
  --font-size: 15px;
  --route: #a9fff0;
  --pin: #f0a35e;
  --candidate: #e9f1ff;
  --ink: #17110f;
  --alarm: #ff9d94;
}

/* Each class of ground has one color, on the map and in the lists. */
.ground-steep { --ground: #ff4545 }
.ground-crater { --ground: #c583ff }
.ground-boulders { --ground: #41b6ff }
.ground-slope { --ground: #ffd53d }
.ground-unsurveyed { --ground: #8b92a3 }
.ground-safe { --ground: #6fe0a0 }

/* Lighter is better, for both risk and distance. */
.band-0 { --band: #d9f25a }
.band-1 { --band: #4fc779 }
.band-2 { --band: #1f958f }
.band-3 { --band: #315f91 }
.band-4 { --band: #342a63 }
.no-route { --band: #a3161f }

.page {
  /* The map is as large as it can be while its controls stay in the window. */
  max-width: max(66rem, (100dvh - 11.5rem) * 1.5 + 28rem);
  margin-inline: auto;
  padding: 0 1.25rem 3rem;
}

.page > header {
  display: flex;
  flex-wrap: wrap;
  align-items: center;
  gap: 0.5rem 1.5rem;
  padding-block: 0.55rem;
}

h1 { font-size: 1.15rem; margin: 0 }
h2 { font-size: 1.05rem; margin: 0 }
h2 small { display: block; color: var(--muted-foreground); font-size: 0.85rem; font-weight: 400; letter-spacing: 0 }

h1 { display: flex; align-items: center; gap: 0.5rem }
h1 svg { width: 1.9rem; fill: none; stroke: var(--primary); stroke-width: 1.6px }
h1 circle { fill: var(--primary); stroke: none }

.region { display: flex; align-items: center }
.region h2 { min-width: 13rem; font-size: 1rem; text-align: center }
.region small { display: inline }

.tools { display: flex; margin-inline-start: auto }

main {
  display: grid;
  grid-template-columns: minmax(0, 1fr) 24rem;
  gap: 1.5rem;
}

/* These sections run the whole width, under the map and the panel. */
.finder, .comparison {
  display: grid;
  grid-column: 1 / -1;
  gap: 0.75rem;
  margin: 0;
  padding-top: 1rem;
  border-top: 1px solid var(--border);
  outline: none;
}

/* The whole map fits in the window. A swipe on it doesn't scroll, so it leaves a strip free on each
   side, or else above or below. A finger that's just outside the map or the slider is taken for one
   on it, so the strip is wider than the 44 px that a swipe needs. */
.chart {
  --strip: 64px;
  --with-strips-beside: calc(100vw - 2 * var(--strip));
  --with-strips-above-and-below: calc((100svh - 2 * var(--strip)) * 1.5);
  display: grid;
  grid-template-columns: minmax(0, 1fr);
  gap: 0.7rem;
  align-content: start;
  width: min(100%, (100svh - 1rem) * 1.5, max(var(--with-strips-beside), var(--with-strips-above-and-below)));
  margin-inline: auto;
}

/* Toasts start below the masthead and the layers' buttons. On a phone the risk comes after the map,
   so a tall stack scrolls before it gets that far. The widget sets its own height inline. */
.toasts {
  --toasts-inset: 7.25rem auto auto 0.75rem;
  max-height: min(24rem, 100dvh - 8rem) !important;
  overflow-y: auto;
  padding-bottom: 0.5rem; /* A toast rises into place, which would flash a scroll bar. */
}

@media (width >= 60rem) { .toasts { margin-left: 1rem } }

.guide { width: min(54rem, 100vw - 1.5rem); max-width: none }
.guide header { display: flex; flex-direction: row; justify-content: space-between; align-items: center }
.guide h3 { margin: 0.9rem 0 0.2rem; font-size: 1rem }
.guide p { margin: 0 0 0.5rem; color: var(--muted-foreground) }
.guide-columns { display: grid; grid-template-columns: 3fr 2fr; gap: 0 2rem }

@media (width < 60rem) {
  .page { padding-inline: 0.75rem }
  main { grid-template-columns: minmax(0, 1fr) }
}

@media (width < 44rem) {
  .page > header { gap: 0 }
  h1 { flex: 1 }
  .tools span { display: none }
  .region { order: 1; flex-basis: 100%; justify-content: space-between }
  .guide-columns { grid-template-columns: 1fr }
  .chart .segmented, .chart .segmented button { flex: 1 1 auto }
  .chart .segmented { width: 100% }
  .chart .segmented button { padding-inline: 0.25rem }
}
