.evidence { display: flex; flex-wrap: wrap; gap: 1.5rem 2.5rem }
h3 { grid-column: 1 / -1; font-size: 1rem; color: var(--tint, inherit) }
.boxes {
  flex: 3 1 20rem;
  align-content: start;
  display: grid;
  grid-template-columns: repeat(2, minmax(0, 1fr));
  gap: .5rem;
}
.box {
  display: grid;
  align-content: start;
  gap: .2rem;
  padding: .75rem;
  border-radius: 10px;
  background-color: color-mix(in srgb, var(--tint) 9%, transparent);
}
.box.too-few { --tint: var(--muted-foreground) }
.box h4, .box small { font-size: .8rem; font-weight: 400 }
.box strong { font-size: 1.35rem; line-height: 1.2; color: var(--tint) }
.shoal {
  display: grid;
  grid-template-columns: repeat(10, minmax(0, 1fr));
  gap: 1px 2px;
  margin-block: .25rem;
  color: var(--tint);
}
.shoal :global(.young) { scale: .65; opacity: .4 }

/* A finding with too few fish keeps the room for its changes, so that its boxes don't swell. */
.evidence:not(:has(.changes)) { row-gap: 0 }
.evidence:not(:has(.changes))::after { content: ""; flex: 2 1 15rem }
.changes { flex: 2 1 15rem; display: grid; align-content: start; gap: 1rem }
.zone-lead { --tint: var(--foreground) }
.change p { font-size: .9rem }
.change svg {
  display: block;
  width: 100%;
  height: 2.2rem;
  margin-top: .25rem;
  border-radius: 6px;
  background: var(--muted);
  fill: var(--tint);
}
.likely { stroke: var(--tint); stroke-width: 12; opacity: .35 }
.zero { stroke: var(--foreground); stroke-width: 1.5 }
.like-for-like, .month-for-month { display: grid; gap: .4rem }
.changes ul { margin: 0; padding: 0; list-style: none; font-size: .9rem }
