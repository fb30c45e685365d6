.clock { display: grid; padding: 0.5rem 1rem; border-radius: var(--radius); background: #050a1c; white-space: nowrap }
.clock small { color: #c7d4fa; font-size: 0.6875rem; letter-spacing: 0.08em; text-transform: uppercase }

/* This is as wide at any hour, since a banner that wrapped differently would move a desk's tiles. */
.clock b { min-width: 8.5ch; color: #fde047; font-size: 2.25rem; font-variant-numeric: tabular-nums; line-height: 1.15 }

@media (max-width: 40rem) {
  .clock { display: flex; flex: 1; align-items: center; justify-content: space-between }
  .clock b { font-size: 1.5rem; text-align: end }
}
