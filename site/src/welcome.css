.hero {
  display: grid;
  grid-template-columns: repeat(auto-fit, minmax(min(20rem, 100%), 1fr));
  align-items: center;
  gap: 2rem;
  padding: clamp(1rem, 4vw, 3rem);
  border-radius: calc(var(--radius) * 2);
  background: var(--night);
}

.pitch { display: grid; gap: 1rem; color: #c7d4fa; font-size: 1.125rem }
.pitch > * { margin: 0 }
.pitch h1 { color: #fff; font-size: clamp(1.875rem, 4.5vw, 3.25rem); line-height: 1.05 }
.name { display: flex; align-items: center; gap: 0.5rem; color: #fde047; font-weight: 700 }

.steps { display: grid; gap: 1.5rem; margin: 1rem 0 0; padding: 0; counter-reset: step; list-style: none }
.steps li { position: relative; margin: 0; padding-inline-start: 3rem; color: var(--muted-foreground); counter-increment: step }
.steps b { display: block; color: var(--foreground); font-size: 1.0625rem }

.steps li::before {
  content: counter(step);
  position: absolute;
  inset-inline-start: 0;
  display: grid;
  place-items: center;
  width: 2.125rem;
  height: 2.125rem;
  border-radius: 50%;
  background: var(--primary);
  color: var(--primary-foreground);
  font-weight: 800;
}

.example { --chart-height: 11rem }
