.cell { display: grid; justify-items: start; padding-block: .25rem; font-size: .95rem; white-space: normal }
.cell :global(small) { font-size: .85rem; font-weight: 400; color: var(--muted-foreground) }
.cell span { font-size: .9rem }
.share b { color: var(--tint) }
.share.too-few { --tint: var(--muted-foreground) }
.share.too-few b { font-weight: 400 }

/* On a phone's card, the two shares have a line, and the finding has the next. */
.year-table :global(td:last-child) { flex-basis: 100% }
