#count { white-space: nowrap }

.coins { display: grid; grid-template-columns: repeat(8, 1fr); gap: .3rem }
.coins.few { grid-template-columns: repeat(7, 1fr) }

.coin {
  display: grid;
  place-content: center;
  justify-self: center;
  width: min(100%, 3rem);
  min-height: 0;
  aspect-ratio: 1;
  padding: 0;
  border: 2px solid var(--gold-edge);
  border-radius: 50%;
  background: var(--gold);
  box-shadow: inset 0 0 0 2px #ffe9a3, 0 2px 0 var(--gold-edge);
  color: var(--ink);
  font-size: 1.05rem;
  font-weight: 700;
  transition: translate .12s, background .2s;
}
.coin:hover { translate: 0 -2px }
.coin.placed { border: 2px dashed var(--paper-edge); background: none; box-shadow: none; color: var(--faded-ink); font-weight: 400 }
.coin[aria-pressed="true"] { translate: 0 -3px; outline: 3px solid var(--river); outline-offset: 1px }

.tools { display: grid; grid-auto-flow: column; grid-auto-columns: 1fr; margin-bottom: -.4rem }
.tools button { flex-direction: column; gap: .15rem; height: auto; padding: .4rem 0; font-size: .78rem }
.tools button[aria-pressed="true"] { background: var(--river); color: #fff }

.penciling .coin:not(.placed) { border-color: var(--faded-ink); background: #fff; box-shadow: none; font-style: italic }

/* The wide desk has every town's coins in two rows at most. */
@media (min-width: 75rem) {
  .coins { grid-template-columns: repeat(15, 1fr); gap: .3rem .2rem }
  .coins.few { grid-template-columns: repeat(13, 1fr) }
  .tools button { flex-direction: row; gap: .35rem }
}
