.preview { --chart-height: 10rem }
.even-pace { align-items: end }
.even-pace label { width: 11rem }

.section {
  display: grid;
  grid-template-columns: 1fr 6.5rem 6.5rem 5rem;
  align-items: center;
  gap: 0.75rem;
  padding-block: 0.5rem;
  border-top: 1px solid var(--border);
  font-variant-numeric: tabular-nums;
}

.section.heading { border: 0; font-size: 0.8125rem }
.section small { display: block }
.section input { width: 100%; text-align: end }
.section > :nth-child(n + 2) { text-align: end }

@media (max-width: 40rem) {
  .section { grid-template-columns: 1fr 5.5rem 4.5rem; gap: 0.5rem }
  .elapsed { display: none }
}
