.year-chart { --plot-height: 11rem; --column-width: 1.3rem; margin: 0 }
.slots { position: absolute; inset: 0 }
.slots, .slots > div, .row-labels { display: flex }
.slots div, .row-labels div { flex: 1; min-width: 0 }
/* The closure comes at the end of the first row. */
.slots > div:first-child { box-shadow: 1px 0 var(--muted-foreground) }

.link { stroke: var(--tint); stroke-width: 2 }
.zone-far .link { stroke-dasharray: 5 4 }
.margin { stroke: var(--tint); stroke-width: 2; opacity: .7 }
circle { fill: var(--tint) }
rect { fill: var(--card); stroke: var(--tint); stroke-width: 2 }

/* The padding leaves room for a symbol at 0%. */
.row-labels { padding-top: .4rem; line-height: 1.2; text-align: center }
.row-labels div { display: grid; align-content: start; justify-items: center }
.row-labels b { color: var(--foreground) }
@media print, (width < 64rem) { .crowded .word { display: none } }
@media screen and (width < 40rem) { .crowded .before { writing-mode: vertical-rl } }

figcaption { display: flex; flex-wrap: wrap; gap: .25rem 1rem; margin-top: .5rem }
.key { display: flex; align-items: center; gap: .4rem; color: var(--foreground) }
.key svg { width: 2.4rem; height: 1rem }
