.stops { display: grid; grid-template-columns: repeat(auto-fill, minmax(min(18rem, 100%), 1fr)); gap: 0.5rem }

.stops a {
  flex-direction: column;
  gap: 0.125rem;
  height: auto;
  min-height: 4rem;
  padding-block: 0.5rem;
  font-size: 1.125rem;
  text-align: center;
  white-space: normal;
}

/* This keeps its line while it's empty, so that the links stay put when the words come. */
.stops small { min-height: 1lh; font-size: 0.875rem; font-weight: 400 }

/* Whether this wraps mustn't depend on its digits, or the tiles below would move. */
.count { flex: 1 0 9.5rem; min-width: 0; text-align: end; white-space: nowrap }

.entry { display: grid; grid-template-columns: 2fr 3fr auto; align-items: start; gap: 0.75rem }
.entry input { width: 100%; height: 3rem; font-size: 1.375rem; font-weight: 700 }

/* This lines the button up with the fields, below their labels. */
.entry button { height: 3rem; margin-top: 1.65rem }

/* The first message takes the hint's place, since a line of its own would move the tiles. */
form, .entry { position: relative }
.entry :global(.field-error) { position: absolute; top: 100%; inset-inline: 0; margin-top: 0.5rem }
.entry > :has(:global(.field-error)) ~ * :global(.field-error) { display: none }
form > :global(.form-error) { position: absolute; inset: auto 0 0 }
form:has(:global(.field-error), :global(.form-error)) > small { visibility: hidden }
