.transcript {
  --pale-ink: #70605a;
  display: flex;
  flex-direction: column;
  overflow: hidden;
  border-radius: 6px;
  background: var(--cream);
  color: var(--ink);
  box-shadow: 0 1rem 2.5rem #0007;
}

header {
  display: grid;
  grid-template-columns: 1fr auto;
  column-gap: 0.5rem;
  padding: 1.25rem 1.1rem 0.6rem;
  border-bottom: 1px solid #0002;
  background: linear-gradient(#d8432f 0 4px, #f0842c 0 8px, var(--lamp) 0 12px, transparent 0) no-repeat;
}

h2 { margin: 0; font: 800 1.15rem/1.3 var(--font-heading); color: inherit }
header p { margin: 0; font-size: 0.8rem; color: var(--pale-ink) }
.tally { grid-area: 1 / 2 / 3; align-self: center }
.tally b { font-size: 1.15rem; font-variant-numeric: tabular-nums; color: var(--ink) }

.pages { position: relative; overflow-y: auto; padding: 0 0.6rem 1rem; outline-offset: -2px; scrollbar-width: thin }

footer { padding: 0.45rem 1.1rem; background: #efdfbf; font-size: 0.75rem; line-height: 1.35; color: #55464a }

h3 { display: flex; align-items: baseline; gap: 0.6rem; margin: 0.7rem 0.5rem 0.15rem; font-family: var(--font-sans) }
h3 small { font-size: 0.78rem; font-style: italic; font-weight: 400; color: var(--pale-ink) }

.stamp {
  flex: none;
  font-size: 0.72rem;
  font-weight: 800;
  letter-spacing: 0.1em;
  text-transform: uppercase;
  color: #b23320;
}

ul { margin: 0; padding: 0; list-style: none }
li { margin: 0; padding: 0.2rem 0.5rem; border-radius: 5px; font: 0.84rem/1.55 var(--font-typed) }
li p { margin: 0 }
.unbroken { white-space: nowrap }
.static { color: var(--pale-ink) }

.remark { display: flex; gap: 0.5rem; scroll-margin: 2rem }
.named { background: #261a1e14 }
.kept { color: var(--pale-ink) }
.kept .title { background: color-mix(in oklab, var(--song) 40%, var(--cream)); color: #55464a }
.broken { background: #ffd3c8 }
.cited { background: var(--cited); box-shadow: inset 0 0 0 1.5px var(--cited-edge) }

.verdict {
  display: grid;
  flex: none;
  place-items: center;
  width: 1rem;
  height: 1rem;
  margin-top: 0.15rem;
  border-radius: 50%;
  color: white;
}

.verdict :global(svg) { width: 0.7rem; height: 0.7rem; stroke-width: 4 }
.open .verdict { box-shadow: inset 0 0 0 1.5px #261a1e50 }
.kept .verdict { background: #1f8a55 }
.broken .verdict { background: #cc2b1d }

.title {
  display: inline-block;
  width: auto;
  min-height: 0;
  padding: 0 0.4em;
  border-radius: 4px;
  background: var(--song);
  color: var(--ink);
  font: 700 0.8rem/1.45 var(--font-sans);
  white-space: nowrap;
}

.title:hover, .title[aria-pressed="true"] { box-shadow: 0 0 0 1.5px var(--ink) }

@media (max-width: 56rem) {
  header { padding: 1.05rem 0.8rem 0.35rem }
  h2, .tally b { font-size: 1rem }
  header p { font-size: 0.7rem }
  .pages { padding-inline: 0.3rem }
}

/* Whatever is scrolled or tabbed to has to clear the desk, in the windows where app.css pins it.
   The 2.9rem is to spare, for a coach whose words take more than two lines. */
@media (max-width: 56rem) and (min-height: 40rem) {
  .remark, .pages :global(:is(a, button)) { scroll-margin: calc(var(--desk-height) + 2.9rem) 0 1rem }
}

@media (forced-colors: active) {
  .broken { outline: 4px double CanvasText; outline-offset: -3px }
  .cited { outline: 3px dashed Highlight; outline-offset: -2px }
  .open .verdict { border: 1px solid }
}
