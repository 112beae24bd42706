.unread {
  position: absolute;
  top: 0;
  inset-inline-end: 0;
  min-width: 1.15rem;
  padding-inline: 0.25rem;
  border-radius: 1rem;
  background: var(--primary);
  color: var(--primary-foreground);
  font: 700 0.75rem/1.15rem var(--font-sans);
  text-align: center;
}
