.races { display: grid; gap: 0.75rem; margin: 0 0 1rem; padding: 0; list-style: none }

.race {
  position: relative;
  display: flex;
  flex-wrap: wrap;
  align-items: center;
  gap: 0.75rem 1.25rem;
  margin: 0;
  padding: 0.875rem;
  overflow-wrap: anywhere;
}

.race > *, .about > * { margin: 0 }
.race:hover { border-color: var(--primary) }
.about { display: grid; flex: 1 1 11rem; gap: 0.25rem }
.race h3 { font-size: 1.25rem; font-weight: 700 }
.race h3 a { color: inherit; text-decoration: none }

/* The whole card is the link. */
.race h3 a::after { content: ""; position: absolute; inset: 0 }

.distance {
  display: grid;
  place-items: center;
  width: 7rem;
  height: 4.25rem;
  border-radius: var(--radius);
  background: var(--night);
  color: #fde047;
  font-size: 1.0625rem;
  font-weight: 800;
}
