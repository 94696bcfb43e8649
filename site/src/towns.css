h3 small { color: var(--faded-ink); font: 400 .8rem var(--font-sans) }
.places { display: grid; grid-template-columns: repeat(12, 1fr); gap: .35rem; margin-top: .35rem }

.place {
  position: relative;
  display: grid;
  place-content: center;
  width: min(100%, 2.9rem);
  min-height: 0;
  aspect-ratio: 1;
  padding: 0;
  border: 2px solid var(--paper-edge);
  border-radius: 50%;
  font-weight: 700;
}
.place:hover { border-color: var(--river) }
.begun { border: 2px dashed var(--gold-edge); background: #f8e6b0 }
.solved, .starred { border-color: var(--gold-edge); background: var(--gold) }
.place[aria-current] { box-shadow: 0 0 0 3px var(--river) }
.place :global(svg) { position: absolute; top: -.35rem; right: -.35rem; width: 1.15rem; height: 1.15rem; padding: .18rem; border-radius: 50%; background: var(--ink); color: var(--gold) }
.starred :global(svg) { fill: currentColor }

@media (max-width: 38rem) { .places { grid-template-columns: repeat(6, 1fr) } }
