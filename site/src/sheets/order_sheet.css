.order { display: grid; grid-template-columns: minmax(0, 2fr) minmax(0, 3fr); gap: 2rem; align-items: start }
.order button { align-self: start; justify-self: start }
b[data-wrench] { color: var(--wrench); font-size: 1rem }

@media screen and (max-width: 760px) {
  .order { grid-template-columns: minmax(0, 1fr) }
}

/* Paper can't scroll, so a table that doesn't fit beside the drawing goes under it. */
@media print {
  .order { display: flex; flex-wrap: wrap; gap: 1rem 2rem }
  .order > :global(*) { flex: 3 1 auto }
  .order > .stack { flex: 2 1 14rem; display: flex; flex-flow: row wrap; align-items: center }
  .order :global(.plan) { max-width: 22rem }
  .order p { flex: 1 1 14rem }
  .order button { display: none }
}
