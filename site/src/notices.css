#unsaved {
  position: sticky;
  bottom: 0;
  z-index: 4;
  margin: 0;
  padding: .5rem 1rem;
  border-top: 3px solid var(--wrong);
  background: var(--paper);
  color: var(--ink);
  font-size: .9rem;
  line-height: 1.3;
  text-align: center;
}
strong { display: block; color: var(--wrong) }
