@media screen { .candidate-sheet { width: min(32rem, 100vw); max-width: 100vw } }

.heading { display: grid; grid-template-columns: 1fr auto auto; align-items: start }
.heading h2 { margin: 0 0 0.3rem; font: 700 1.6rem var(--font-heading); overflow-wrap: anywhere }

.standing { display: grid; gap: 0.6rem; padding: 1rem; border: 1px solid var(--border); border-radius: var(--radius) }
p { margin: 0 }
summary { font-weight: 400 }

/* The choices are drawn as numbered stops on a line. */
.steps { margin: 0.8rem 0 0; padding: 0; list-style: none; counter-reset: choice }
.steps li {
  position: relative;
  display: grid;
  gap: 0.35rem;
  margin: 0 0 0 0.75rem;
  padding: 0 0 0.9rem 1.4rem;
  border-left: 2px solid var(--border);
  counter-increment: choice;
}
.steps li:last-child { border-color: transparent; padding-bottom: 0 }
.steps li::before {
  content: counter(choice);
  position: absolute;
  left: calc(-0.75rem - 1px);
  display: grid;
  place-items: center;
  width: 1.5rem;
  height: 1.5rem;
  border-radius: 50%;
  background: var(--border);
  font-size: 0.8rem;
  font-weight: 700;
}
.steps .given::before { background: light-dark(#356b22, #9ad582); color: var(--card) }
.not_tried b { font-weight: 400; color: var(--muted-foreground) }

.choice { display: flex; justify-content: space-between; align-items: center; gap: 0.5rem; min-height: 1.5rem }
.reason { display: grid; grid-template-columns: minmax(3rem, auto) 1fr; gap: 0.5rem; place-items: baseline start; font-size: 0.88rem }
