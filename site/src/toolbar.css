.toolbar { position: relative; display: flex; align-items: center; gap: 0.25rem }
.segmented { margin-right: 0.4rem; background: var(--console) }
.segmented [aria-pressed="true"] { background: var(--cream); color: var(--ink) }
.hint { margin-left: auto; color: var(--lamp) }

@media (max-width: 30rem) {
  .toolbar { gap: 0 }
  .segmented { margin-right: 0.1rem }
  .segmented button { padding-inline: 0.5rem }
  button:not(.icon) :global(svg) { display: none }
}
