.wrenches { display: grid; gap: .35rem; margin: 0; padding: 0; list-style: none }
.wrenches li { display: flex; align-items: center; gap: .6rem; margin: 0; font-size: .875rem }
.wrenches span { flex: 1 }

.wrenches b {
  display: grid;
  flex: none;
  place-items: center;
  width: 1.75rem;
  height: 1.75rem;
  border-radius: 50%;
  background: var(--wrench);
  color: var(--on-color);
}

.stakes { margin: 0; padding: .6rem .9rem; border-radius: var(--radius); background: var(--steel-light); list-style: none }
