.group {
  display: grid;
  grid-template-columns: 32% minmax(0, 1fr);
  align-items: center;
  gap: 1rem;
  font-size: .9rem;
}
.group h3 { font-size: 1rem; color: var(--tint) }
.then-and-now {
  display: flex;
  align-items: center;
  justify-content: space-between;
  color: var(--tint);
}
.then-and-now :global(.fish:first-child) { opacity: .5 }
