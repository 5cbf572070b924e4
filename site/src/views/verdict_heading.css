hgroup { align-content: start; padding-left: 1rem; border-left: 5px solid var(--border) }
hgroup:is([data-verdict=returning], [data-verdict=holding_better]) { border-color: var(--near) }
hgroup:is([data-verdict=falling], [data-verdict=lagging]) { border-color: var(--far) }
hgroup :global(:is(h2, h3)) {
  font: 700 clamp(1.3rem, 2.4vw, 1.6rem) / 1.25 var(--font-heading);
  letter-spacing: normal;
}
