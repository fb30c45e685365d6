.tiles { display: grid; grid-template-columns: repeat(auto-fill, minmax(6.75rem, 1fr)); gap: 0.5rem }

.tile {
  display: grid;
  gap: 0.125rem;
  padding: 0.5rem;
  border: 2px solid var(--primary);
  border-radius: var(--radius);
  background: var(--card);
  text-align: center;
  touch-action: manipulation;
}

.tile b { font-size: 1.625rem; line-height: 1.1 }
.who { overflow: hidden; font-size: 0.8125rem; text-overflow: ellipsis; white-space: nowrap }

/* This has room for a time and its words on a line each, so that no tile grows to fit them. */
.state {
  height: 2lh;
  align-content: center;
  color: var(--muted-foreground);
  font-size: 0.8125rem;
  font-variant-numeric: tabular-nums;
  line-height: 1.2;
  text-wrap: balance;
}

.due { font-style: italic }
.timed, .flagged { border-color: transparent }
.timed { background: color-mix(in srgb, #16a34a 14%, var(--card)) }
.flagged { background: color-mix(in srgb, #f59e0b 22%, var(--card)) }
.timed .state, .flagged .state { color: inherit; font-weight: 600 }
