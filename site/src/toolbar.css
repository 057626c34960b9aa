/* The toolbar's height counts in --rest-of-desk-height, in app.css. */
.toolbar { container-type: inline-size; position: relative; display: flex; align-items: center; gap: 0.25rem }
.segmented { margin-right: 0.4rem; background: var(--console) }
.segmented [aria-pressed="true"] { background: var(--cream); color: var(--ink) }
.hint { margin-left: auto; color: var(--lamp) }

@media (max-width: 30rem) {
  .toolbar { gap: 0 }
  .segmented { margin-right: 0.1rem }
}

@container (max-width: 39rem) {
  .segmented button, .hint { padding-inline: 1.6cqw; font-size: min(0.875rem, 3.8cqw) }
  .icon { flex: 0 1 2.25rem; min-width: 0; padding: 0 }
  button:not(.icon) :global(svg) { display: none }
}
