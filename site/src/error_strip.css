.strip { display: block; width: 12.5rem; height: 1.875rem }
.strip line { stroke: var(--border) }
.strip rect { fill: var(--tone) }
