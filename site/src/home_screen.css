.races {
  display: grid;
  grid-template-columns: repeat(auto-fill, minmax(min(20rem, 100%), 1fr));
  gap: 1rem;
  margin: 0;
  padding: 0;
  list-style: none;
}

.race { position: relative; display: grid; align-content: start; gap: 0.5rem; margin: 0; overflow-wrap: anywhere }
.race:hover { border-color: var(--primary) }
.race h3 { font-size: 1.25rem; font-weight: 700 }
.race h3 a { color: inherit; text-decoration: none }

/* The whole card is the link. */
.race h3 a::after { content: ""; position: absolute; inset: 0 }
.distance { color: var(--primary-text); font-weight: 700 }
