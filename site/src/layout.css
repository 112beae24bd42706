.brand { font-family: var(--font-heading) }
.logo { display: flex; gap: 1px; --tube-width: 0.65rem }
.me { display: flex; align-items: center; gap: 0.5rem; color: inherit; text-decoration: none }
