/* The chart goes under the table unless there's room for it beside all the columns. */
.compared { display: flex; flex-wrap: wrap; align-items: start; gap: 1.5rem }
.compared > :first-child { flex: 999 1 52rem; min-width: 0 }
.compared :is(th, th button, .verdict.muted) { white-space: normal }
@media (width >= 48rem) { .compared :is(th, td):not(:first-child) { padding-inline: 0.3rem } }

.site-fit small { display: block; color: var(--muted-foreground); line-height: 1.25; white-space: normal }
.compared :is(.site-risk, .site-off-aim, .site-stranded, .site-drive) { font-weight: 600 }

.pin-number {
  display: grid;
  flex: none;
  place-items: center;
  width: 1.6rem;
  height: 1.6rem;
  margin-inline-start: 4px;
  border-radius: 50%;
  background: var(--pin);
  color: var(--ink);
  font-weight: 700;
}

.trade { flex: 1 1 24rem; max-width: 28rem; margin: 0 }
.trade svg { display: block; width: 100% }
.trade figcaption { margin-top: 0.4rem; color: var(--muted-foreground); font-size: 0.85rem }
.trade .grid { stroke: var(--border) }
.trade text { fill: var(--muted-foreground); font-size: 12px; text-anchor: middle }
.trade .risk-tick { text-anchor: end }
.trade .now { fill: none; stroke: white; stroke-width: 2px }
.dot { color: var(--pin) }
.dot.beaten { color: #8b92a3 }
.dot circle { fill: currentColor; stroke: var(--background); stroke-width: 1.5px }
.dot.marked circle { fill: var(--background); stroke: currentColor; stroke-width: 2px }
.trade .dot text { fill: var(--ink); font-weight: 700 }
.trade .dot.marked text { fill: currentColor }
