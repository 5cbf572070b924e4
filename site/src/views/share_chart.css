.share-chart { --plot-height: 7rem }
h3 { font-size: 1rem; color: var(--tint) }
.slots { position: absolute; inset: 0; display: flex }
.slot { display: flex; align-items: end; justify-content: center; flex: 1; min-width: 0 }
.slot div {
  width: min(64%, 3rem);
  min-height: 2px;
  border-radius: 3px 3px 0 0;
  background: var(--tint);
}
