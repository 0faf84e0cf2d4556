/* What the tables of candidates and of pinned sites have in common. */
.site-button { display: flex; align-items: center; gap: 0.7rem; line-height: 1.3; text-align: start; white-space: nowrap }
.site-button small { display: block; color: var(--muted-foreground) }
.site-button:hover span:last-child { text-decoration: underline }
.site-button[aria-current="true"] > :first-child { outline: 2px solid white; outline-offset: 2px }
