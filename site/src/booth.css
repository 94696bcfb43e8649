.portrait { float: left; width: 6.2rem; margin: 0 .8rem .1rem 0 }
#speech { font: 1.02rem/1.32 var(--font-heading) }
#speech p + p { margin-top: .45rem }
footer { display: flex; align-items: center; justify-content: space-between; gap: .5rem }
#stake { flex: 1; margin-left: .25rem }

@media (max-width: 54rem) { .portrait { width: 4.8rem } }
