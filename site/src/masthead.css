.masthead { display: flex; align-items: center; gap: .4rem; padding-block: .9rem .4rem }
hgroup { display: flex; flex-flow: row wrap; align-items: baseline; gap: 0 1rem; margin: 0 auto 0 0 }
h1, hgroup p { margin: 0; color: var(--paper) }
h1 { font: italic 700 1.9rem/1.1 var(--font-heading); text-shadow: 0 2px #0a303c80 }
hgroup p { font: 1.1rem var(--font-heading) }
button { flex: none; border: 0; background: #0a303c66; box-shadow: none; color: var(--paper) }
button:hover { background: #0a303caa }
button:focus-visible { outline: 2px solid #fff }

@media (max-width: 54rem) {
  .masthead { max-width: 40rem; padding: .6rem .75rem 0 }
  hgroup { flex-direction: column }
  h1 { font-size: 1.2rem }
  hgroup p { font-size: .9rem }
}
