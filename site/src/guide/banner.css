/* It stays in reach while a large crew scrolls by, and its button stays put under a thumb. */
.banner {
  position: sticky;
  top: .25rem;
  z-index: 1;
  --tone: var(--steel-dark);
  display: flex;
  flex-wrap: wrap;
  align-items: start;
  gap: .75rem 1rem;
  padding: .9rem 1.1rem;
  border: 2px solid var(--tone);
  border-radius: var(--radius);
  background: var(--sheet);
}

.banner[data-tone="good"] { --tone: var(--good) }
.banner[data-tone="bad"] { --tone: var(--bad) }
.banner :global(.seal) { width: 3.5rem; height: 3.5rem; color: var(--tone) }

.banner > div { flex: 1 1 13rem; min-width: 0; overflow-wrap: anywhere }
.banner p { margin: 0 }
.place { font-size: .875rem; font-weight: 600; color: var(--tone) }
h2 { margin: .1rem 0; font-size: 2.5rem; line-height: 1.1; font-weight: 800; letter-spacing: -.02em }
.banner :global(.large) { min-width: 9rem; min-height: 5.25rem; font-size: 1.0625rem }

.banner:has(:global(.ticks)) { display: grid; grid-template-columns: minmax(0, 1fr) auto }
.banner :global(.ticks + .large) { grid-area: 1 / 2 }

/* With its tick boxes, it would hide too much of a small screen. */
@media (max-width: 760px), (max-height: 600px) {
  .banner:has(:global(.ticks)) { position: static; grid-template-columns: minmax(0, 1fr) }
  .banner :global(.ticks + .large) { grid-area: auto; min-height: 3.5rem }
}

@media (max-width: 760px) {
  .banner > div { flex-basis: 9rem }
  h2 { font-size: 1.875rem }
  .banner :global(.large) { min-width: 7rem }
}
