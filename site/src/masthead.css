header { display: flex; flex-wrap: wrap; align-items: center; justify-content: space-between; gap: 0.6rem 1rem }

.name { display: flex; align-items: center; gap: 0.75rem }
.name svg { flex: none; width: 3.1rem }
circle { fill: var(--vinyl); stroke: #ffffff30 }
path { fill: none; stroke: var(--song); stroke-width: 4; stroke-linecap: round }

hgroup { display: block }
h1 { margin: 0; font: 800 1.65rem/1.15 var(--font-heading); letter-spacing: -0.02em; color: var(--cream) }
h1 em { font-style: normal; color: var(--lamp) }
hgroup p { margin: 0; font-size: 0.875rem; color: var(--faded) }

@media (max-width: 56rem) {
  .name svg { width: 2.4rem }
  h1 { font-size: 1.25rem }
  hgroup p { font-size: 0.75rem }
}
