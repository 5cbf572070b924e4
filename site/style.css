@import "stet/look";

@palette { color: #0d7480 }

:root {
  --font-heading: "Iowan Old Style", "Palatino Linotype", Palatino, Charter, Georgia, serif;
  --font-size: 15px;
  --paper: #f7f2e7;
  --notice: #f6e5bd;
  --sea: #0b3c49;
  --sand: #f3d9a4;
  --near: #0b7581;
  --far: #a85b17;
  --gutter: max(.75rem, (100% - 72rem) / 2);
}

/* The colours of groups and zones. */
.tint-0 { --tint: #7c8b90 }
.tint-1 { --tint: #7a4fb0 }
.tint-2 { --tint: #c9452c }
.tint-3 { --tint: #1769b8 }
.tint-4 { --tint: #3b7f2a }
.tint-5 { --tint: #b83a7c }
.tint-6 { --tint: #946c00 }
.zone-near { --tint: var(--near) }
.zone-far { --tint: var(--far) }

@media screen and (prefers-color-scheme: dark) {
  :root { --paper: #0b171b; --notice: #33301f; --near: #55c7d1; --far: #eba45f }
  .tint-0 { --tint: #8c9ca1 }
  .tint-1 { --tint: #bb9af0 }
  .tint-2 { --tint: #ff8f75 }
  .tint-3 { --tint: #6fb5f7 }
  .tint-4 { --tint: #8fd275 }
  .tint-5 { --tint: #f58fc4 }
  .tint-6 { --tint: #e8c14f }
}

html, body { background: var(--paper) }
p, h2, h3, h4 { margin: 0 }
h2 { font-family: var(--font-heading); font-size: 1.5rem }

.masthead {
  padding: 1.25rem var(--gutter) 2rem;
  background: linear-gradient(100deg, var(--sea), #0f6570);
  color: white;
  /* The lower edge is cut into waves. */
  mask: radial-gradient(22px 14px at 50% calc(100% + 5px), transparent 98%, black) 0 0 / 40px 100%;
}
.masthead > div { display: flex; flex-wrap: wrap; align-items: center; gap: .75rem 1rem }
.masthead hgroup { flex: 1 1 13rem; gap: 0 }
.masthead h1 { font-size: clamp(1.2rem, 4vw, 1.9rem); color: inherit }
.masthead p {
  margin: 0;
  font-size: .8rem;
  letter-spacing: .14em;
  text-transform: uppercase;
  color: var(--sand);
  overflow-wrap: anywhere;
}
.masthead .emblem { width: clamp(3rem, 10vw, 5rem); color: var(--sand) }

main { padding: .75rem var(--gutter) 4rem }
.leaf, .panel {
  display: grid;
  grid-template-columns: minmax(0, 1fr);
  align-content: start;
  gap: 1rem;
}
.leaf { padding-top: 1rem }
.panel {
  padding: clamp(.75rem, 2.5vw, 1.5rem);
  border: 1px solid var(--border);
  border-radius: 14px;
  background: var(--card);
}
.panel > header {
  display: flex;
  flex-wrap: wrap;
  align-items: start;
  justify-content: space-between;
  gap: .75rem 1.5rem;
}
.panel > header hgroup { flex: 1 1 12rem; max-width: 44rem }
.side-by-side {
  display: grid;
  grid-template-columns: repeat(auto-fit, minmax(min(100%, 22rem), 1fr));
  gap: 1rem;
}
.subject, .scope { font-size: .85rem; font-weight: 600 }
.note { font-size: .85rem; color: var(--muted-foreground) }

.picker { display: flex; flex-wrap: wrap; align-items: end; gap: .5rem 1rem }
.picker label { flex: 1 1 8rem; max-width: 13rem }
.picker small { display: block; color: var(--muted-foreground) }

/* Shared by the charts. */
.overlay {
  position: absolute;
  inset: 0;
  width: 100%;
  height: 100%;
  overflow: visible;
  pointer-events: none;
}
[role=img]:focus-visible { outline: 2px solid var(--ring); outline-offset: 1px }
.too-few {
  background-image: repeating-linear-gradient(135deg, transparent 0 5px, color-mix(in srgb, var(--foreground) 13%, transparent) 5px 6px);
}

.example-notice {
  display: flex;
  flex-wrap: wrap;
  align-items: center;
  justify-content: space-between;
  gap: .5rem 1rem;
  padding: .5rem 1rem;
  border-radius: 10px;
  background: var(--notice);
  font-size: .9rem;
}
.example-notice, main > .alert { margin-bottom: .5rem }
.unsaved:has(button) {
  margin-bottom: .5rem;
  padding: .5rem 1rem;
  border-radius: 10px;
  background: var(--notice);
  font-size: .9rem;
}
.blank { justify-items: center; padding-block: 3rem; text-align: center }
.blank .fish { width: 7rem; color: var(--border) }
.list strong { font-weight: 500; overflow-wrap: anywhere }

.add-landing {
  min-height: 2.6rem;
  padding-inline: 1.1rem;
  border: 0;
  background: var(--sand);
  color: var(--sea);
  font-weight: 600;
}
.add-landing:hover { background: #fbe9c2 }
.add-landing:focus-visible { outline-color: white }
/* The measuring board would move as the form grew, if this were centred or gained a scroll bar. */
.landing-dialog { width: 38rem; margin-top: 1rem; scrollbar-gutter: stable }
.landing-dialog form { align-content: start; gap: .75rem }
.landing-dialog textarea { min-height: 2.5rem }
.fields { display: grid; grid-template-columns: repeat(2, minmax(0, 1fr)); gap: .5rem 1rem }
.meeting ul { margin: 0 }
/* After a renaming, a file may have thousands of rows that differ. */
.toast { max-height: 40vh; overflow-y: auto; align-items: safe center }

@media (width < 30rem) {
  .add-landing { flex: 1 0 100% }
  .segmented { flex-wrap: wrap }
  .segmented button { padding-inline: .5rem; font-size: .8rem }
  [role=tablist] { justify-content: space-between; gap: .5rem; font-size: .85rem }
}

@media print {
  :root { --paper: white; --gutter: 0; font-size: 12px }
  .masthead > div > button, [role=tablist], .example-notice, .unsaved, .meeting button {
    display: none;
  }
  .masthead { padding-block: 0; background: none; mask: none; color: black; --sand: black }
  .panel { break-inside: avoid; print-color-adjust: exact }
  /* A long summary runs on to the next page. In a grid, it would overlap what follows it there. */
  .leaf:has(.meeting), .meeting { display: block; break-inside: auto }
  .meeting ~ .panel, .meeting > :not(header) { margin-top: 1rem }
  .meeting > ul { break-inside: avoid }
}
