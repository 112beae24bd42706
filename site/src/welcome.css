.welcome {
  display: grid;
  gap: 2rem 5rem;
  align-content: center;
  max-width: 66rem;
  min-height: 100dvh;
  margin-inline: auto;
  padding: 2rem 1.25rem;
}

h1 { font-size: clamp(2rem, 5vw, 3.1rem); line-height: 1.1 }
hgroup p { margin-top: 0.75rem; font-size: 1.15rem }
section { --gap: 2rem }

@media (min-width: 52rem) {
  .welcome { grid-template-columns: 1fr 22rem }
  .door { grid-area: 1 / 2 / 3; align-self: center }
}
