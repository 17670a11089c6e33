.wrenches { display: grid; gap: .35rem; margin: 0; padding: 0; list-style: none }
.wrenches li { display: flex; flex-wrap: wrap; align-items: center; gap: .35rem .6rem; margin: 0; font-size: .875rem }
.state { flex: 1; display: grid }
.state strong { color: var(--wrench) }

/* They go on a line of their own, under the wrench's words. */
.offers { flex-basis: 100%; display: flex; flex-wrap: wrap; gap: .35rem; padding-inline-start: 2.35rem; padding-bottom: .5rem }

.wrenches b {
  display: grid;
  flex: none;
  place-items: center;
  width: 1.75rem;
  height: 1.75rem;
  border-radius: 50%;
  background: var(--wrench);
  color: var(--on-color);
}

.stakes { margin: 0; padding: .6rem .9rem; border-radius: var(--radius); background: var(--steel-light); list-style: none }
