.tower { display: flex; flex: 1; flex-direction: column }

ul {
  display: flex;
  flex: 1;
  flex-direction: column-reverse;
  justify-content: space-around;
  gap: .4rem;
  margin: -1px 0;
  padding: 0;
  list-style: none;
  background: linear-gradient(var(--tube), var(--tube)) 32px 0 / 24px 100% no-repeat;
}

li { --flange: var(--steel-dark); position: relative; margin: 0; padding: 0 .75rem 0 78px }
li[data-tone="good"] { --flange: var(--good) }
li[data-tone="bad"] { --flange: var(--bad) }

/* The flange, with a row of bolt heads along it. */
li::before {
  content: "";
  position: absolute;
  top: calc(50% - 6px);
  left: 23px;
  width: 42px;
  height: 12px;
  border-radius: 3px;
  background: radial-gradient(circle, var(--sheet) 1.5px, transparent 2px) 1px 0 / 8px 100%, var(--flange);
}

button {
  display: block;
  width: 100%;
  padding: .45rem .65rem;
  border: 2px solid transparent;
  border-radius: var(--radius);
  background: color-mix(in srgb, var(--sheet) 55%, transparent);
  text-align: start;
  overflow-wrap: anywhere;
}

button:hover, button[aria-current] { background: var(--sheet) }
button[aria-current] { border-color: var(--flange) }
.add::before { display: none }
.add button { display: flex; align-items: center; gap: .4rem; border: 1.5px dashed var(--tube) }
small { display: block; color: var(--flange) }

@media (max-width: 1040px) {
  .tower > :global(svg), li::before { display: none }
  ul { flex-direction: row; justify-content: start; overflow-x: auto; margin: 0; padding: .6rem .75rem; background: none }
  li { display: flex; flex: none; max-width: 14rem; padding: 0 }
}

@media print {
  ul { flex-wrap: wrap }
  .add { display: none }
}
