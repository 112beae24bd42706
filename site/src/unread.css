.unread {
  position: absolute;
  top: var(--unread-inset, -0.45rem);
  inset-inline-end: var(--unread-inset, -0.3rem);
  min-width: 1.15rem;
  padding-inline: 0.25rem;
  border-radius: 1rem;
  background: var(--primary);
  color: var(--primary-foreground);
  font: 700 0.75rem/1.15rem var(--font-sans);
  text-align: center;
}
