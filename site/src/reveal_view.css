.podium {
  display: grid;
  justify-items: center;
  gap: 1.5rem;
  padding-block: 2rem;
  background: radial-gradient(ellipse at top, color-mix(in oklab, var(--primary) 20%, var(--card)), var(--card) 75%);
  text-align: center;
}

h1 { font-size: clamp(1.8rem, 5vw, 2.6rem); line-height: 1.15 }

.equation { display: grid; grid-template-columns: 1fr auto 1fr auto 1fr; gap: 0.5rem; width: min(100%, 30rem) }
.term { display: grid; justify-items: center; align-content: start; overflow-wrap: anywhere; --jar-width: 5rem; --tube-width: 2.2rem }
.term strong { margin-top: 0.4rem }
.sign { padding-top: 2rem; color: var(--muted-foreground); font-size: 1.6rem }

.my-jar { display: flex; align-items: center; gap: 1rem }
