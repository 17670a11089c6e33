.order { display: grid; grid-template-columns: minmax(0, 2fr) minmax(0, 3fr); gap: 2rem; align-items: start }
.order button { align-self: start; justify-self: start }
b[data-wrench] { color: var(--wrench); font-size: 1rem }

@media screen and (max-width: 760px) {
  .order { grid-template-columns: minmax(0, 1fr) }
}

@media print {
  .order button { display: none }
}
