.stops { display: grid; grid-template-columns: repeat(auto-fill, minmax(9rem, 1fr)); gap: 0.5rem }
.stops a { min-height: 4rem; font-size: 1.125rem; white-space: normal }

.entry { display: grid; grid-template-columns: 2fr 3fr auto; align-items: start; gap: 0.75rem }
.entry input { width: 100%; height: 3rem; font-size: 1.375rem; font-weight: 700 }

/* This lines the button up with the fields, below their labels. */
.entry button { height: 3rem; margin-top: 1.65rem }
