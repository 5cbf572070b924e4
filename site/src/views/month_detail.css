.left-empty {
  display: grid;
  place-items: center;
  min-height: 13rem;
  padding: 2rem;
  border-radius: 8px;
  text-align: center;
}
.scroller { margin-top: -1rem; padding: 2.25rem 1.75rem 1.25rem .5rem; overflow-x: auto }
.histogram {
  position: relative;
  display: flex;
  height: 13rem;
  /* Counts that are two classes apart may be level, so two classes have room for one and a gap. */
  min-width: calc(var(--classes) * (var(--digits) + .7) * var(--count-size) * .28);
  --count-size: .65rem;
  border-bottom: 1px solid var(--muted-foreground);
}
.length-class { position: relative; display: flex; align-items: end; flex: 1; min-width: 0 }
.histogram small {
  position: absolute;
  top: 100%;
  left: 0;
  translate: -50% 0;
  font-size: .75rem;
  color: var(--muted-foreground);
}
.histogram > small { left: 100%; translate: .5rem 0; white-space: nowrap }
.length-class small { white-space: nowrap }
.bar {
  position: relative;
  width: 88%;
  min-height: 2px;
  border-radius: 3px 3px 0 0;
  background: var(--tint);
}
.bar span {
  position: absolute;
  bottom: 100%;
  left: 50%;
  translate: -50% calc(var(--lift) * -.13rem);
  font-size: var(--count-size);
  line-height: 1;
  z-index: 1;
  margin-bottom: 1px;
  background: var(--card);
  white-space: nowrap;
}
.humps { margin: 0; padding-left: 1.2rem; font-size: .9rem }
.humps li::marker { color: var(--tint) }

@media (width < 64rem) {
  .histogram { --count-size: .55rem }
}
