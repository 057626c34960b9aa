.studio {
  display: grid;
  grid-template: auto minmax(0, 1fr) / minmax(0, 1fr);
  gap: 0.9rem;
  height: 100dvh;
  min-height: 36rem;
  max-width: 96rem;
  max-height: 64rem;
  margin: 0 auto;
  padding: 0.9rem 1.5rem 1.1rem;
  background: none;
  color: var(--cream);
}

main {
  display: grid;
  grid-template: minmax(0, 1fr) / minmax(0, 1fr) clamp(20rem, 35%, 31rem);
  gap: 1.5rem;
}

.desk { display: flex; flex-direction: column; gap: 0.6rem }

@media (max-width: 56rem) {
  .studio { height: auto; max-height: none; gap: 0.4rem; padding: 0.7rem 0.5rem }
  main { display: block }
  .desk { gap: 0.35rem; padding-bottom: 0.4rem }
}

/* On a tall enough phone, the chart stays in view while the transcript scrolls under it. */
@media (max-width: 56rem) and (min-height: 40rem) {
  .desk { position: sticky; top: 0; z-index: 1; margin: 0 -0.5rem; padding-inline: 0.5rem; background: var(--studio) }
}
