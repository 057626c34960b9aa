/* The page has three sizes at which its layout changes. A media query can't use a variable, so each
   is written out wherever it's needed, and those places have to change together.

   56rem wide: up to here the window is narrow, and has the transcript under the desk. Most of the
     style sheets ask this, and so does sight.tests.
   40rem high: from here a narrow window pins the desk. It has to leave room for a remark under
     --desk-height. It's also in coach.css, sign_off.css and transcript.css.
   36rem high: from here a wide window fits everything with no scrolling. It's also in coach.css. */

.studio {
  display: grid;
  grid-template: auto minmax(0, 1fr) / minmax(0, 1fr);
  gap: 0.9rem;
  height: 100dvh;
  min-height: 36rem; /* coach.css quotes the remark in any window that's shorter. */
  max-width: 96rem;
  max-height: 64rem;
  margin: 0 auto;
  padding: 0.9rem 1.5rem 1.1rem;
  background: none;
  color: var(--cream);
}

main {
  display: grid;
  grid-template: minmax(0, 1fr) / minmax(0, 1fr) clamp(20rem, 35%, 31rem);
  gap: 1.5rem;
}

.desk { display: flex; flex-direction: column; gap: 0.6rem }

@media (max-width: 56rem) {
  .studio { height: auto; max-height: none; gap: 0.4rem; padding: 0.7rem 0.5rem }
  main { display: block }
  .desk { gap: 0.35rem; padding-bottom: 0.4rem } /* These count in --rest-of-desk-height, below. */
}

/* On a tall enough phone, the chart stays in view while the transcript scrolls under it. */
@media (max-width: 56rem) and (min-height: 40rem) {
  .desk { position: sticky; top: 0; z-index: 1; margin: 0 -0.5rem; padding-inline: 0.5rem; background: var(--studio) }
}

/* How tall a pinned desk can be, with Midnight's six positions. transcript.css and sign_off.css
   work out their scroll margins from these, so they follow a change to the height of a row. */
.studio {
  --narrow-heading-height: 1.5rem;
  --narrow-row-height: 2.6rem;
  --tray-height: 1.9rem;

  /* This doesn't follow by itself, so measure it again if one of its parts changes. It's the crate
     at its tallest (3.4rem), a touch screen's toolbar (2.75rem), the coach with two lines (2.1rem),
     and the desk's three gaps and its padding (1.45rem). */
  --rest-of-desk-height: 9.7rem;

  /* These come to 26.8rem and 30.6rem, since a restored chart has no trays. */
  --restored-desk-height: calc(var(--narrow-heading-height) + 6 * var(--narrow-row-height) + var(--rest-of-desk-height));
  --desk-height: calc(var(--restored-desk-height) + 2 * var(--tray-height));
}
