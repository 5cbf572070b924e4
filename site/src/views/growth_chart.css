.growth-chart { --plot-height: 24rem }
.months { position: absolute; inset: 0; display: flex }
.month {
  position: relative;
  display: grid;
  grid-template: minmax(0, 1fr) / minmax(0, 1fr);
  place-items: center;
  flex: 1;
  min-width: 0;
  border-radius: 4px;
}
.month input {
  position: absolute;
  inset: 0;
  width: 100%;
  height: 100%;
  margin: 0;
  opacity: 0;
  cursor: pointer;
}
.month svg { width: 100%; max-width: 5rem; height: 100% }
.month span {
  align-self: start;
  margin-top: .5rem;
  writing-mode: vertical-rl;
  rotate: 180deg;
  font-size: .75rem;
  font-weight: 400;
  letter-spacing: .06em;
  color: var(--muted-foreground);
  pointer-events: none;
}
@media screen {
  .month:hover, .month:has(:checked) {
    background-color: color-mix(in srgb, var(--foreground) 6%, transparent);
  }
  .month:has(:checked) { box-shadow: inset 0 0 0 1px var(--muted-foreground) }
  .month:has(:focus-visible) { box-shadow: inset 0 0 0 2px var(--ring) }
}

rect { fill: var(--tint); fill-opacity: .42 }
.trail line { stroke: var(--tint); stroke-width: 2.5; stroke-linecap: round }
.trail .unseen { stroke-dasharray: 1 6 }
.trail circle { fill: var(--tint); stroke: var(--card); stroke-width: 1.5 }
.trail text {
  fill: var(--card);
  font-size: 11px;
  font-weight: 700;
  text-anchor: middle;
  dominant-baseline: central;
}

.adult-line {
  position: absolute;
  inset-inline: 0;
  border-top: 1.5px dashed var(--foreground);
  pointer-events: none;
}
.adult-line span {
  position: sticky;
  left: 0;
  display: inline-block;
  padding: 0 .3rem;
  translate: 0 -1.4rem;
  border-radius: 3px;
  background: color-mix(in srgb, var(--card) 75%, transparent);
  font-weight: 600;
  color: var(--foreground);
}
