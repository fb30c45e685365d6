.preview { --chart-height: 10rem }
.stats dd { font-size: 1.625rem; white-space: nowrap }

.even-pace {
  display: flex;
  flex-flow: row wrap;
  align-items: baseline;
  gap: 0.5rem 0.75rem;
  padding: 0.75rem;
  border-radius: var(--radius);
  background: color-mix(in srgb, var(--primary) 7%, var(--card));
}

.even-pace input { width: 7rem }
.even-pace button { align-self: start; background: var(--card); box-shadow: inset 0 0 0 1px var(--border) }

.section {
  display: grid;
  grid-template-columns: 1fr 6.5rem 6.5rem 5rem;
  align-items: center;
  gap: 0.75rem;
  padding-block: 0.5rem;
  border-top: 1px solid var(--border);
  font-variant-numeric: tabular-nums;
}

.section.heading { border: 0; font-size: 0.8125rem }
.section small { display: block }
.section input { width: 100%; text-align: end }
.section > :nth-child(n + 2) { text-align: end }

@media (max-width: 40rem) {
  .section { grid-template-columns: 1fr 5.5rem 4.5rem; gap: 0.5rem }
  .elapsed { display: none }
}
