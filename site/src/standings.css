.podium {
  display: grid;
  grid-template-columns: repeat(auto-fill, minmax(min(19rem, 100%), 1fr));
  gap: 0.75rem;
  padding: 0;
}

.podium li { position: relative; display: flex; align-items: center; gap: 0.875rem; margin: 0; padding: 1rem }
.podium a { color: inherit; font-size: 1.125rem; font-weight: 700; text-decoration: none; overflow-wrap: anywhere }
.podium a::after { content: ""; position: absolute; inset: 0 }
.podium small { display: block }
.score { margin-inline-start: auto; text-align: end; white-space: nowrap }
.score b { font-size: 1.625rem; font-variant-numeric: tabular-nums; line-height: 1.1 }

.medal {
  display: grid;
  flex: none;
  place-items: center;
  width: 3rem;
  height: 3rem;
  border-radius: 50%;
  background: var(--medal);
  box-shadow: inset 0 0 0 3px #0002;
  color: #1f2937;
  font-weight: 800;
}

.place-1 { --medal: #fcd34d; border-color: #eab308; background: color-mix(in srgb, #fcd34d 14%, var(--card)) }
.place-2 { --medal: #d6dbe3 }
.place-3 { --medal: #ebb58a }
.trophy { width: 1.75rem; height: 1.75rem; color: #ca8a04 }
.runner, .you { margin-inline-start: 0.5rem }

/* The legend explains the strips, which a phone leaves out. */
@media (max-width: 40rem) {
  .legend { display: none }
  .missed { display: block; font-weight: 400 }
  :global(td):has(.missed) { text-align: end }
}
