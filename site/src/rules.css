.key { display: grid; grid-template-columns: repeat(3, 1fr); gap: 0.75rem; margin: 0; padding: 0 }
.key li { display: grid; justify-items: center; align-content: start; text-align: center }
.key strong { margin-top: 0.4rem; text-transform: capitalize }

.steps { display: grid; gap: 0.9rem; margin: 0; padding: 0; list-style: none; counter-reset: step }
.steps li { position: relative; margin: 0; padding-inline-start: 2.5rem; counter-increment: step }

.steps li::before {
  content: counter(step);
  position: absolute;
  inset-inline-start: 0;
  display: grid;
  place-items: center;
  width: 1.75rem;
  height: 1.75rem;
  border-radius: 50%;
  background: var(--wash);
  color: var(--primary-text);
  font-weight: 700;
}

.how-to-play { align-items: center; --gap: 2rem }
