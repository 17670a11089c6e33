.designer { width: min(54rem, 100vw - 1rem); max-width: none; padding-bottom: 0 }
form { max-width: none }
fieldset { display: grid; gap: 1rem; min-width: 0; margin: 0; padding: 0; border: 0 }
input, select { width: 100%; min-width: 0 }

.basics { display: grid; grid-template-columns: minmax(0, 1fr) 17rem; gap: 1rem 2rem; align-items: start }
.counts { display: grid; grid-template-columns: 1fr 1fr 2.4fr; gap: .75rem }
.passes { display: grid; gap: .4rem }
.pass { display: grid; grid-template-columns: 4rem minmax(0, 11rem) auto; align-items: center; justify-content: start; gap: .4rem }

figure { margin: 0 }
figcaption { font-size: .8125rem; text-align: center; color: var(--muted-foreground) }

footer { position: sticky; bottom: 0; align-items: center; padding-block: .75rem; border-top: 1px solid var(--border); background: var(--popover) }
footer p { flex: 1 1 12rem; margin: 0; text-align: end }

@media (max-width: 760px) {
  .basics { grid-template-columns: minmax(0, 1fr) }
  footer p { flex-basis: 100%; order: -1 }
}
