.chart {
  --rail: 2.75rem;
  --heading: 2.1rem;
  --tray: var(--tray-height);
  position: relative;
  flex: 1;
  overflow: hidden;
  border-radius: 14px;
  background: var(--console);
  box-shadow: 0 0 0 1px #ffffff14, 0 1rem 2.5rem #0006;
  user-select: none;
}

[role="grid"] { position: absolute; inset: 0; display: flex; flex-direction: column }
[role="row"] { display: grid; grid-template-columns: var(--rail) repeat(6, minmax(0, 1fr)) }
[role="row"] > :nth-child(even) { background: #ffffff07 }
[role="columnheader"], [role="rowheader"] { display: grid; place-items: center }
[role="rowheader"] { font: 800 1.5rem var(--font-heading); font-variant-numeric: lining-nums; color: var(--faded) }
[role="gridcell"] { container-type: size }

.weeks {
  height: var(--heading);
  font-size: 0.72rem;
  font-weight: 800;
  letter-spacing: 0.1em;
  text-transform: uppercase;
  color: var(--faded);
}

.positions { flex: 1; box-shadow: inset 0 1px #ffffff12 }
.weeks + .positions [role="rowheader"] { color: var(--lamp) }

/* The drawing is stretched over the cells, so its strokes mustn't scale with it. */
.lines {
  position: absolute;
  top: var(--heading);
  left: var(--rail);
  width: calc(100% - var(--rail));
  height: calc(100% - var(--heading) - 2 * var(--tray));
}

.lines path {
  fill: none;
  stroke: var(--song);
  stroke-width: var(--line, 9px);
  stroke-linecap: round;
  vector-effect: non-scaling-stroke;
  animation: appear 0.4s;
}

.lines .held { stroke-width: calc(var(--line, 9px) * 1.45) }
.lines .tail { stroke-width: 3px; stroke-dasharray: 0 7px }

/* The climb that the host salutes runs between two rails, which no other line has. */
.saluted .outline { stroke: var(--cream); stroke-width: calc(var(--line, 9px) * 1.9 + 7px) }
.saluted .gap { stroke: var(--vinyl); stroke-width: calc(var(--line, 9px) * 1.9 + 1px) }

.square {
  --disc: min(max(54cqh, 2.1rem), 82cqh, 62cqw, 3.9rem);
  position: relative;
  display: grid;
  place-items: center;
  width: 100%;
  height: 100%;
  min-height: 0;
  padding: 0;
  border-radius: 10px;
  outline-offset: -3px;
  touch-action: manipulation;
}

.trays { height: var(--tray); background: #0003; box-shadow: inset 0 1px #ffffff12 }
.positions + .trays { box-shadow: inset 0 1px #ffffff38 }
.label { display: grid; place-items: center; font-size: 0.72rem; font-weight: 800; color: var(--faded) }

.tray {
  --note: min(21cqw, 68cqh);
  display: flex;
  flex-wrap: wrap;
  place-content: center;
  gap: 1px;
  width: 100%;
  height: 100%;
  min-height: 0;
  padding: 0 3cqw;
  border-radius: 6px;
  outline-offset: -2px;
  touch-action: manipulation;
}

/* These go on one line or on two, whichever leaves them larger. */
.tray.crowded { --note: max(min(92cqw / var(--count) - 1px, 68cqh), min(184cqw / (var(--count) + 1) - 1px, 43cqh)) }
.tray .ruling { min-height: 43cqh }

:is(.square, .tray):is(:hover, :focus) { background: #ffffff10 }
:is(.square, .tray).hinted { background: #ffb43a1f; box-shadow: inset 0 0 0 2px var(--lamp) }
:is(.square, .tray).wrong { background: #ff5d5d26; box-shadow: inset 0 0 0 2px var(--alarm) }

.socket { width: var(--disc); height: var(--disc); border: 2px dashed #ffffff26; border-radius: 50% }
.preview { display: none; width: 100%; height: 100%; opacity: 0.45 }

@media (hover: hover) {
  .square:hover .preview { display: block }
}

.notes {
  --note: min(29cqw, 42cqh, 1.7rem);
  display: flex;
  flex-wrap: wrap;
  justify-content: center;
  gap: 2cqmin;
  max-width: calc(var(--note) * 3.6);
}

.notes.crowded { --note: max(min(23cqw, 30cqh, 1.5rem), min(18cqw, 44cqh, 1.5rem)); max-width: calc(var(--note) * 5.6) }

.note {
  display: grid;
  place-items: center;
  width: var(--note);
  height: var(--note);
  border: 1px dashed var(--song);
  border-radius: 50%;
  background: var(--console);
  color: var(--song);
  font: italic 700 calc(var(--note) * 0.62) / 1 var(--font-sans);
}

.note.held { background: var(--song); color: var(--ink) }

/* A note is a slanted letter in a ring. A ruling is upright: slashed, solid or hollow. */
.ruling {
  display: grid;
  place-items: center;
  width: var(--note);
  height: var(--note);
  border-radius: 2px;
  background-color: var(--console);
  color: var(--song);
  font: 700 max(calc(var(--note) * 0.72), min(var(--note), 0.75rem)) / 1 var(--font-sans);
}

.struck { background-image: linear-gradient(135deg, transparent calc(50% - 1.1px), #fbf1dcd0, transparent calc(50% + 1.1px)) }
.ruled-in { background-color: var(--song); color: var(--ink) }
.ruled-out { box-shadow: inset 0 0 0 1px color-mix(in srgb, var(--song) 55%, transparent) }
.revealed { box-shadow: 0 0 0 1.5px var(--lamp), 0 0 0.6rem 1px var(--lamp); animation: appear 0.4s }
.ruling.wrong { background-color: #d31c1c; color: white; box-shadow: 0 0 0 1px white }
.square > .ruling { --note: min(27cqw, 1.3rem); position: absolute; top: 2px; right: 2px }

.placed { display: grid }
.record { width: var(--disc); height: var(--disc); border-radius: 50%; animation: land 0.25s; transition: scale 0.4s }
.sounding .record { scale: 1.4; box-shadow: 0 0 1.5rem var(--song); transition-duration: 0.05s }
.held .record { box-shadow: 0 0 0.9rem var(--song) }

.caption {
  position: absolute;
  top: calc(50% + var(--disc) / 2 + 1px);
  left: 50%;
  translate: -50%;
  padding: 0 0.25em;
  border-radius: 4px;
  background: #2b1d36c0;
  color: var(--song);
  /* This shrinks to nothing in a square that has no room for it. */
  font-size: clamp(0px, min(100cqw - 5.6rem, 100cqh - 3.5rem) * 999, 0.69rem);
  font-weight: 600;
  line-height: 1.15;
  white-space: nowrap;
}

.solved { --tray: 0px; box-shadow: 0 0 0 2px var(--lamp), 0 0 3rem #ffb43a30 }
.solved .lines > path { filter: drop-shadow(0 0 4px color-mix(in srgb, var(--song) 55%, transparent)) }
.solved .record { animation: spin 1.8s ease-out }

@keyframes spin { from { rotate: -2turn } }
@keyframes appear { from { opacity: 0 } }
@keyframes land { from { scale: 1.35; rotate: -70deg; opacity: 0 } }

/* These heights are set in app.css, which adds them up for the pinned desk. */
@media (max-width: 56rem) {
  .chart { --rail: 1.5rem; --heading: var(--narrow-heading-height); --line: 5px; flex: none }
  [role="grid"] { position: relative }
  [role="rowheader"] { font-size: 1rem }
  .weeks, .label { font-size: 0.62rem; letter-spacing: 0.02em }
  .positions { flex: none; height: var(--narrow-row-height) }
}

/* Forced colors take away fills and shadows. What a hint marks is then dashed, and what's
   red has a double frame, or is filled in if it's a ruling. */
@media (forced-colors: active) {
  .tray { position: relative }
  :is(.square, .tray):is(.hinted, .wrong)::before { content: ""; position: absolute; inset: 0; border-radius: inherit }
  :is(.square, .tray).wrong::before { outline: 6px double CanvasText; outline-offset: -4px }
  :is(.square, .tray).hinted::before { border: 4px dashed Highlight }

  .note.held { border: 2px solid }
  .ruling { forced-color-adjust: none; background-color: Canvas; color: CanvasText }
  .struck { background-image: linear-gradient(135deg, transparent calc(50% - 0.9px), currentColor 0 calc(50% + 0.9px), transparent 0) }
  .revealed { box-shadow: none; outline: 3px dashed Highlight }
  .ruled-in, .ruled-out { box-shadow: inset 0 0 0 1px CanvasText }
  .ruling.wrong { background-color: CanvasText; color: Canvas; box-shadow: 0 0 0 1px CanvasText }
}
