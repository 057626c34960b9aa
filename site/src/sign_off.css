section {
  display: grid;
  gap: 0.7rem;
  margin-top: 0.6rem;
  padding: 1rem;
  border-radius: 12px;
  background: linear-gradient(160deg, #47224a, var(--studio));
  color: var(--cream);
  animation: rise 0.5s;

  /* The first of come_into_view's two scrolls leaves about a desk's height above the sign-off. That
     applies in every window: a wide one's transcript then goes right to its top, and a short, narrow
     one leaves that room for the chart, if it's scrolling up. It can be 0.3rem short of a pinned
     desk, since the second scroll, to the header, makes that up. */
  scroll-margin: calc(var(--restored-desk-height) - 0.3rem) 0 1rem;
}

header { display: grid; grid-template-columns: auto 1fr; align-items: center; gap: 0.5rem 0.9rem; scroll-margin: 2rem 0 0.5rem }
.record { width: 4rem; height: 4rem; animation: spin 2.5s ease-out }
h3 { margin: 0; font: 800 1.3rem/1.25 var(--font-heading); color: var(--lamp) }
p { margin: 0; font-size: 0.9rem; line-height: 1.35 }
.salute { grid-column: 1 / -1 }

ol { display: grid; grid-template-columns: auto 1fr auto; gap: 0.15rem 0.6rem; margin: 0; padding: 0 }
li { display: grid; grid-column: 1 / -1; grid-template-columns: subgrid; align-items: center; margin: 0; font-size: 0.8rem }
li b { text-align: right; font-variant-numeric: tabular-nums }
.bar { height: 0.55rem; border-radius: 1rem; background: var(--song); transform-origin: left; animation: grow 1s }

small { font-size: 0.72rem; color: var(--faded) }
footer { display: flex; flex-wrap: wrap; gap: 0.5rem }

/* The host's words have to clear the desk, in the windows where app.css pins it. The 1.2rem is
   the section's padding above them, and a little air. */
@media (max-width: 56rem) and (min-height: 40rem) {
  header { scroll-margin-top: calc(var(--restored-desk-height) + 1.2rem) }
}

@media (forced-colors: active) {
  .bar { background: CanvasText }
}

@keyframes rise { from { opacity: 0 } }
@keyframes spin { from { rotate: -3turn } }
@keyframes grow { from { scale: 0 1 } }
