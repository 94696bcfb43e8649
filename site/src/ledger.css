label { font-size: .8rem; color: var(--faded-ink) }
.ledger { display: grid; gap: .15rem; padding-top: .5rem; border-top: 1px solid var(--paper-edge) }
.ledger header { display: flex; align-items: baseline; justify-content: space-between; gap: .5rem }
.ledger header h3 { font-size: 1rem; font-style: italic }
.sum { font-weight: 700 }
.ways { display: flex; flex-wrap: wrap; gap: .25rem; margin: .2rem 0 0; padding: 0; list-style: none }
.ways li { margin: 0; padding: .05rem .45rem; border-radius: 6px; background: #efe1bb; font-size: .85rem }

/* The longest ways go three to a row on the wide desk. */
@media (min-width: 75rem) { .ways li { padding-inline: .35rem; font-size: .8rem } }
