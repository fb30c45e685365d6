.start { gap: 0.5rem; margin: 0; padding-top: 0.75rem; border-top: 1px solid var(--border) }
.summary { display: flex; align-items: center; justify-content: space-between; gap: 1rem; overflow-wrap: anywhere }
.summary small { display: block }
.summary strong { flex: none; font-size: 1.375rem; font-variant-numeric: tabular-nums }
.start .row { align-items: start }
.start input { width: 5.5rem }
