.seats { display: grid; grid-template-columns: repeat(auto-fill, minmax(10rem, 1fr)); gap: 0.9rem 0.6rem; margin-top: 0.25rem; padding: 0 }

.seats li {
  position: relative;
  display: grid;
  grid-template: 1fr auto / auto 1fr;
  align-items: center;
  column-gap: 0.6rem;
  margin: 0;
  padding: 0.95rem 0.75rem 0.75rem;
  --jar-width: 2.4rem;
}

.seats .mine { border-color: var(--primary) }
.who { display: grid; overflow-wrap: anywhere }

/* These sit on the card's edge, so that their coming and going moves no button. */
.ready, .quiet { position: absolute; top: -0.7rem; inset-inline-end: 0.5rem }
.quiet { font-size: 0.75rem }

button { grid-column: 1 / -1; margin-top: 0.6rem }
.invite { background: var(--wash); color: var(--primary-text); font-weight: 600 }
.invite:hover { background: var(--primary); color: var(--primary-foreground) }
.whisper { position: relative; margin-top: 0.3rem; color: var(--muted-foreground); --unread-inset: 0.25rem }
.seen { font-weight: 600 }
