.coach { display: flex; align-items: center; gap: 0.6rem; min-height: 2.5rem; padding-inline: 0.3rem }
p { flex: 1; margin: 0; font-size: 0.92rem; line-height: 1.3 }
.hint { font-weight: 600; color: var(--lamp) }
.trouble { font-weight: 600; color: #ff9a90 }
button { flex: none }

@media (max-width: 56rem) {
  .coach { min-height: 2.1rem }
  p { font-size: 0.78rem }
}
