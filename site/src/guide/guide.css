.guide {
  display: grid;
  grid-template: "top top" auto "overview now" auto "bench now" 1fr / minmax(0, 1fr) minmax(0, 1.15fr);
  gap: 1.25rem 1.75rem;
  align-items: start;
}

.slack { margin: 0 0 1rem }
.overview :global(.nut) { cursor: pointer }
.overview :global(.nut:hover) { --edge: var(--primary) }
.bench { grid-area: bench }
.now { grid-area: now; display: grid; gap: .75rem }
.overview { grid-area: overview; margin: 0; display: grid; gap: .75rem }

figcaption { display: flex; flex-wrap: wrap; justify-content: center; gap: .25rem 1.25rem; font-size: .875rem }
figcaption span::before {
  content: "";
  display: inline-block;
  width: .8em;
  height: .8em;
  margin-inline-end: .45em;
  border: 1.5px solid var(--edge);
  border-radius: 50%;
  background: var(--nut);
  vertical-align: -.05em;
}

.top { grid-area: top; display: flex; flex-wrap: wrap; align-items: center; gap: .5rem }
.rounds { flex: 1 1 22rem; display: flex; flex-wrap: wrap; gap: .5rem; margin: 0; padding: 0; list-style: none }
.rounds li { flex: 1 1 4rem; margin: 0; font-size: .8125rem; color: var(--muted-foreground) }
.rounds li[aria-current] { color: var(--foreground) }
.rounds span { white-space: nowrap }
.rounds progress { display: block; width: 100%; margin-bottom: .3rem }

@media (max-width: 760px) {
  .guide { grid-template: "top" "now" "overview" "bench" / minmax(0, 1fr) }
}
