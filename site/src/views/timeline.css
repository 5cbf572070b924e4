.timeline {
  display: grid;
  grid-template-columns: 2.9rem minmax(0, 1fr);
  font-size: .75rem;
  color: var(--muted-foreground);
}
.scale, .plot { position: relative; height: var(--plot-height); margin-top: 1.5rem }
.scale span { position: absolute; right: .4rem; translate: 0 -50%; white-space: nowrap }

/* A chart that has to scroll starts at its latest months. */
.scroller { overflow-x: auto; direction: rtl }
.strip { direction: ltr }
@media screen { .strip { min-width: calc(var(--columns) * var(--column-width, 1.5rem)) } }

.plot { border-bottom: 1px solid var(--muted-foreground) }
.gridline { position: absolute; inset-inline: 0; border-top: 1px solid var(--border) }
.closure {
  position: absolute;
  inset: -1.5rem 0 0;
  overflow: clip;
  border-left: 2px solid var(--near);
  background: color-mix(in srgb, var(--near) 7%, transparent);
}
.closure span {
  position: sticky;
  left: 0;
  padding: 0 .5rem;
  line-height: 1.5rem;
  font-weight: 600;
  white-space: nowrap;
  color: var(--near);
}

.month-labels { display: flex; padding-top: .25rem; overflow: hidden; text-align: center }
.month-labels div { flex: 1; min-width: 0 }
.month-labels span, .month-labels b { display: block }
.month-labels b { white-space: nowrap; color: var(--foreground) }
.initial { font-size: 0 }
.initial::first-letter { font-size: .75rem }
