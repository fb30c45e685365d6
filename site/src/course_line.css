.course { margin: 0; padding: 0; list-style: none }

.course li {
  position: relative;
  display: flex;
  flex-wrap: wrap;
  align-items: baseline;
  gap: 0 0.5rem;
  margin: 0 0 0 0.45rem;
  padding: 0.45rem 0 0.45rem 1.25rem;
}

.course small { margin-inline-start: auto }
.course li::before, .course li::after { content: ""; position: absolute }

/* The line, which runs from the first stop to the last. */
.course li::before { inset: 0 auto 0 -1.5px; width: 3px; background: var(--primary) }
.course li:first-child::before { top: 1.1rem }
.course li:last-child::before { bottom: calc(100% - 1.1rem) }

.course li::after {
  top: 0.7rem;
  left: -0.45rem;
  box-sizing: border-box;
  width: 0.9rem;
  height: 0.9rem;
  border: 3px solid var(--primary);
  border-radius: 50%;
  background: var(--card);
}

.course li:first-child::after, .course li:last-child::after { background: var(--primary) }
