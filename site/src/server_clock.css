.clock { display: grid; min-width: 9.5rem; padding: 0.5rem 1rem; border-radius: var(--radius); background: #050a1c }
.clock small { color: #c7d4fa; font-size: 0.6875rem; letter-spacing: 0.08em; text-transform: uppercase }
.clock b { color: #fde047; font-size: 2.25rem; font-variant-numeric: tabular-nums; line-height: 1.15 }

@media (max-width: 40rem) {
  .clock { display: flex; flex: 1; align-items: center; justify-content: space-between }
  .clock b { font-size: 1.5rem }
}
