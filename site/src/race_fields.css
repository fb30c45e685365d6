.checkpoint { display: grid; grid-template-columns: 1fr 8rem 2.25rem; align-items: start; gap: 0.5rem }
.checkpoint.muted { font-size: 0.875rem }
.checkpoint input { width: 100% }
