.approach { display: flex; flex-wrap: wrap; align-items: center; gap: 0.75rem 1.5rem }
.approach button { display: grid; gap: 0; height: auto; padding: 0.3rem 0.9rem; line-height: 1.25 }
.approach small { color: var(--muted-foreground); font-weight: 400 }
.heading { flex: 1 1 15rem }
.heading p { display: flex; justify-content: space-between; align-items: baseline }
.heading output { font-weight: 600; font-variant-numeric: tabular-nums }
.heading input { display: block; width: 100% }
