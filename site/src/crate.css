.crate { display: grid; grid-auto-flow: column; grid-auto-columns: minmax(0, 1fr); gap: 2px }

button {
  container-type: inline-size;
  display: flex;
  flex-direction: column;
  align-items: center;
  justify-content: start;
  padding: 0.45rem 0.15rem 0.35rem;
  border-radius: 10px;
  color: var(--cream);
  line-height: 1.2;
  text-align: center;
  white-space: normal;
}

button:hover { background: #ffffff10 }
button[aria-pressed="true"] { background: #ffffff1c; box-shadow: inset 0 0 0 2px var(--song) }

.art { display: grid; width: min(3.3rem, 68cqw) }
.record, .sleeve { grid-area: 1 / 1; width: 100%; height: auto; transition: translate 0.2s }
.sleeve { border-radius: 3px; box-shadow: 2px 1px 5px #0008; translate: -8% }
.record { translate: 10% }
[aria-pressed="true"] .sleeve { translate: -18% }
[aria-pressed="true"] .record { translate: 22% }

b { margin-top: 0.35rem; font-size: clamp(0.68rem, 14cqw, 0.8rem) }
small { font-size: 0.7rem; color: var(--faded) }

.crowded small { display: none }

@media (max-width: 72rem) {
  .crowded b { display: none }
}

/* The crate's height here counts in --rest-of-desk-height, in app.css. */
@media (max-width: 56rem) {
  b, small { display: none }
  button { padding: 0.4rem 0 }
  .art { width: min(2.6rem, 86cqw) }
  .record { display: none }
  .sleeve, [aria-pressed="true"] .sleeve { translate: none }
}
