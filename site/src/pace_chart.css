.chart { display: grid; margin: 0 }

/* The labels hang outside the plot, in its margins. */
svg {
  width: calc(100% - 3.75rem);
  height: var(--chart-height, clamp(13rem, 30vw, 20rem));
  margin: 1.25rem 1rem 1.5rem 2.75rem;
  overflow: visible;
}

text { fill: var(--muted-foreground); font-size: 0.75rem; font-variant-numeric: tabular-nums; text-anchor: middle }
.pace-label { text-anchor: end }
.missed-label { font-style: italic }
.error-label { fill: var(--foreground); paint-order: stroke; stroke: var(--card); stroke-width: 3px; font-size: clamp(0.625rem, 1.6vw, 0.8125rem); font-weight: 700 }
.axis-name { font-size: 0.75rem }
.axis-name.across { text-align: center }

.grid { stroke: var(--border) }
.grid.missed { stroke: var(--muted-foreground); stroke-dasharray: 2 4 }
rect { fill: var(--tone); fill-opacity: 0.4 }
.predicted { stroke: var(--primary-text); stroke-dasharray: 6 4; stroke-width: 2 }
.actual { stroke: var(--foreground); stroke-linecap: round; stroke-width: 2.5 }

figcaption { margin-top: 0.75rem }
.line-key::before { width: 1.25rem; height: 0; border-top: 2.5px solid var(--foreground); border-radius: 0; background: none }
.line-key.dashed::before { border-top: 2px dashed var(--primary-text) }
