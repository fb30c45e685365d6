.wave { display: grid; grid-template-columns: 1fr 8.5rem 2.25rem; align-items: start; gap: 0.5rem }
.wave.muted { font-size: 0.875rem }
.wave input { width: 100% }
