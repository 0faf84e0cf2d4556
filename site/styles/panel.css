.approach { display: flex; flex-wrap: wrap; align-items: center; gap: 0.75rem 1.5rem }
.approach button { display: grid; gap: 0; height: auto; padding: 0.3rem 0.9rem; line-height: 1.25 }
.approach small { color: var(--muted-foreground); font-weight: 400 }
.heading { flex: 1 1 15rem }
.heading p { display: flex; justify-content: space-between; align-items: baseline }
.heading output { font-weight: 600; font-variant-numeric: tabular-nums }
.heading input { display: block; width: 100% }

aside { display: grid; gap: 0.9rem; align-content: start; font-variant-numeric: tabular-nums }
aside section { display: grid; gap: 0.5rem; margin: 0 }
aside :is(ul, li, p) { margin: 0; padding: 0; list-style: none }
aside small { color: var(--muted-foreground) }

.headline { display: flex; justify-content: space-between; align-items: center; gap: 0.5rem }
.headline :is(output, strong) { font-size: 1.5rem; font-weight: 650; line-height: 1; white-space: nowrap }
.risk .headline output { font-size: 2.2rem; letter-spacing: -0.03em }

.off-aim, .fit { display: flex; justify-content: space-between; align-items: baseline; gap: 0.5rem; line-height: 1.3 }

.meter { display: flex; gap: 2px; height: 0.6rem; border-radius: 0.3rem; overflow: hidden }
.meter span { min-width: 2px; background: var(--ground) }

.shares li { display: grid; grid-template-columns: auto 1fr auto 3.4rem; align-items: center; gap: 0.55rem; line-height: 1.55 }
.shares li::before { content: ""; width: 0.7rem; height: 0.7rem; border-radius: 2px; background: var(--ground) }
.shares .ground-unsurveyed::before { background: repeating-linear-gradient(135deg, var(--ground) 0 2px, #23252c 2px 4px) }
.shares .chance { text-align: end; font-weight: 600 }
.shares .absent { color: var(--muted-foreground) }
.shares .absent .chance { font-weight: 400 }
.whole, .clearance { display: flex; flex-wrap: wrap; justify-content: space-between; column-gap: 0.75rem }
:is(.off-aim, .shares) small { white-space: nowrap }

.stranded, .drives { padding-top: 0.9rem; border-top: 1px solid var(--border) }
.drives ul { display: grid; gap: 0.3rem }
.drives li { display: grid; grid-template-columns: 1fr 7rem; align-items: center; column-gap: 0.5rem; line-height: 1.35 }
.drives label { font-weight: 400 }
.drives strong { justify-self: end; white-space: nowrap }
.drives .note { text-align: end }
.drives .note.wide { grid-column: 1 / -1; margin-left: 1.65rem; text-align: start }
.drives .cut-off strong { color: var(--alarm) }
.drives .left-out > :not(label) { opacity: 0.55 }

.bar { position: relative; height: 2px; margin: 0.5rem 0 0.5rem 1.65rem; background: var(--border) }
.bar span { position: absolute; top: 50%; translate: 0 -50%; border-radius: 1rem; background: var(--route) }
.bar .range { height: 6px; opacity: 0.4 }
.bar .median { width: 3px; height: 11px; margin-left: -1.5px }

.actions { display: flex; flex-wrap: wrap; gap: 0.5rem }
.actions button { flex: 1 }
.actions :is(.primary, .outcome) { flex-basis: 100% }
.actions .primary:disabled { background: none; box-shadow: inset 0 0 0 1px var(--pin); color: var(--pin); opacity: 1 }
.outcome { color: var(--muted-foreground); font-size: 0.9rem; line-height: 1.35 }
.outcome strong { color: var(--foreground) }
