.banner {
  display: flex;
  flex-wrap: wrap;
  align-items: center;
  justify-content: space-between;
  gap: 1rem 2rem;
  padding: clamp(1rem, 3vw, 1.75rem);
  border-radius: calc(var(--radius) * 1.6);
  background: var(--night);
  color: #fff;
  --gap: 0.5rem;
}

.banner h1 { font-size: clamp(1.5rem, 4vw, 2.25rem); overflow-wrap: anywhere }
.facts { display: flex; flex-wrap: wrap; gap: 0.25rem 1.25rem; margin: 0; padding: 0; color: #c7d4fa }
.facts li { display: flex; align-items: center; gap: 0.375rem; margin: 0 }
.own-start { color: #fff; font-weight: 600; overflow-wrap: anywhere }

.race-nav { display: flex; gap: 1.5rem; margin-top: 0.5rem; border-bottom: 1px solid var(--border) }

.race-nav a {
  margin-bottom: -1px;
  padding: 0.625rem 0.125rem;
  border-bottom: 3px solid transparent;
  color: var(--muted-foreground);
  font-weight: 600;
  text-decoration: none;
}

.race-nav a:hover, .race-nav a[aria-current] { color: var(--foreground) }
.race-nav a[aria-current] { border-color: var(--primary) }

.screen { gap: 1.25rem; margin-top: 1.25rem }
.screen > :global(*) { margin-block: 0 }
.banner :global(.badge) { background: #ffffff1f; font-weight: 600 }

/* A timekeeper's phone needs the room for runners. */
@media (max-width: 40rem) {
  .banner:has(~ * :global(.desk)) :is(.facts, .phase) { display: none }
}
