.help { width: min(42rem, 100% - 1.5rem); max-width: none; font-size: 0.9rem }
header { display: flex; align-items: center; justify-content: space-between }
h2 { margin: 0; font: 800 1.4rem var(--font-heading) }
h3 { font: 800 0.75rem var(--font-sans); letter-spacing: 0.1em; text-transform: uppercase; color: var(--lamp) }
p { color: var(--cream) }

.terms, .rulings { display: grid; grid-template-columns: minmax(6rem, 1fr) 3fr; align-items: baseline; gap: 0.3rem 0.8rem }
dt { font-weight: 700; color: var(--cream) }
dd { margin: 0; color: var(--faded) }

@media (max-width: 72rem) {
  .opener { padding-inline: 0.5rem }
  .opener span { display: none }
}
