header { display: flex; flex-wrap: wrap; align-items: center; justify-content: space-between; gap: 0.6rem 1rem }

.name { display: flex; align-items: center; gap: 0.75rem }
.name svg { flex: none; width: 3.1rem }
circle { fill: var(--vinyl); stroke: #ffffff30 }
path { fill: none; stroke: var(--song); stroke-width: 4; stroke-linecap: round }

hgroup { display: block }
h1 { margin: 0; font: 800 1.65rem/1.15 var(--font-heading); letter-spacing: -0.02em; color: var(--cream) }
h1 em { font-style: normal; color: var(--lamp) }
hgroup p { margin: 0; font-size: 0.875rem; color: var(--faded) }

.controls, nav { display: flex; align-items: center; gap: 0.4rem }
nav b, nav small { display: block; line-height: 1.2; text-align: center; white-space: nowrap }
nav small { font-size: 0.68rem; color: var(--faded) }

.dial {
  position: relative;
  display: grid;
  grid-template-columns: repeat(3, minmax(0, 1fr));
  width: 19rem;
  border-radius: 9px;
  background:
    repeating-linear-gradient(90deg, #ffffff45 0 1px, transparent 0 7px) top / 94% 6px no-repeat,
    var(--vinyl);
  box-shadow: inset 0 0 1.2rem #ffb43a22, 0 0 0 1px #ffffff22;
}

.dial a { padding: 0.95rem 0 0.3rem; border-radius: 9px; font-size: 0.85rem; color: var(--faded); text-decoration: none }
.dial a:hover { color: var(--cream) }
.dial a[aria-current] { color: var(--lamp) }

.needle {
  position: absolute;
  width: 3px;
  height: 0.8rem;
  background: var(--alarm);
  box-shadow: 0 0 6px var(--alarm);
  transition: left 0.5s;
}

.counter { display: flex; align-items: center }
.counter b { font: 700 1.1rem/1.1 var(--font-typed); letter-spacing: 0.08em }

@media (max-width: 64rem) {
  .name svg { width: 2.4rem }
  h1 { font-size: min(1.25rem, 5vw) }
  hgroup p { font-size: min(0.75rem, 3vw) }
}

@media (max-width: 56rem) {
  .controls, nav { flex: 1 1 22rem; min-width: 0; gap: 0 }
  .dial { flex: 1; width: 0 }
  .dial a { font-size: 0.72rem }
  nav small { font-size: 0.58rem }
  nav .icon { width: 1.9rem; min-width: 0; padding: 0 }
}
