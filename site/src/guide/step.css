.crew { display: grid; gap: .5rem; margin: 0; padding: 0; list-style: none }
.crew b { color: var(--wrench); font-size: .875rem }

.worker {
  display: grid;
  grid-template-columns: minmax(7rem, 1fr) minmax(0, 2fr);
  align-items: center;
  margin: 0;
  overflow: hidden;
  border: 1px solid var(--border);
  border-radius: var(--radius);
  background: linear-gradient(color-mix(in srgb, var(--wrench) 9%, var(--sheet)), var(--sheet));
}

.worker > div { padding: .6rem 0 .6rem 1rem }
.worker > :global(svg) { align-self: start }
.worker h3 { margin: 0; font-size: 1.75rem; line-height: 1.15; font-weight: 800; white-space: nowrap }
.worker p { margin: .1rem 0 0; font-size: .875rem; line-height: 1.3 }

.ticks { grid-column: 1 / -1; display: grid; grid-template-columns: repeat(auto-fill, minmax(8.5rem, 1fr)); gap: .4rem }

.moved {
  display: inline-flex;
  align-items: center;
  gap: .5rem;
  min-height: 2.5rem;
  margin: 0;
  padding: 0 .5rem;
  border: 1.5px solid var(--wrench);
  border-radius: var(--radius);
  background: var(--sheet);
}

.moved:has(:checked) { border-color: var(--bad); color: var(--bad) }

.resting { margin: 0; padding: .5rem 1rem; border: 1px dashed var(--steel); border-radius: var(--radius); font-size: .875rem }
