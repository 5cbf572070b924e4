/* Sizes are in em, since the rem shrinks on paper and this is what's read aloud. */
h3 { font: 700 1.2em / 1.25 var(--font-heading) }
ol { margin: .5em 0 0; padding: 0; list-style: none; border-top: 1px solid var(--muted-foreground) }
li {
  margin: 0;
  padding-block: .75em;
  border-bottom: 1px solid var(--muted-foreground);
  overflow-wrap: anywhere;
}
/* The first line starts under the title, however many gears it has. */
li + li, .by-gear { break-inside: avoid }
hgroup { display: flex; flex-wrap: wrap; align-items: baseline; gap: 0 .75em }
hgroup p, dt { color: inherit }
h4 { font: 700 1.2em / 1.3 var(--font-heading) }
h5 { margin: 0 0 .2em; font-size: .9em; font-weight: 600 }
.by-gear { margin-top: .75em; padding-left: .75em; border-left: 3px solid var(--border) }
dl { display: grid; grid-template-columns: minmax(0, 1fr); gap: .4em; margin: 0 }
dt, .why-apart { font-size: .9em; font-weight: 400 }
dd { margin: 0 }
dd span { white-space: nowrap }

@media print, (width >= 40rem) {
  dl { gap: 0 }
  dl > div { display: grid; grid-template-columns: 13.5em minmax(0, 1fr); align-items: baseline }
}
