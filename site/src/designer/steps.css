.steps { display: grid; gap: .4rem; min-width: 0; margin: 0; padding: 0; border: 0 }
.steps:disabled { pointer-events: none }
legend { margin-bottom: .4rem; padding: 0; font-weight: 600 }
.steps :global(li) { padding: .15rem 0; border: 0; background: none }

.step { display: grid; flex: 1; grid-template-columns: minmax(0, 1fr) 13rem 5rem auto; align-items: center; gap: .4rem; min-width: 0 }
.step :is(input, select) { width: 100%; min-width: 0 }

@media (max-width: 760px) {
  .step { grid-template-columns: minmax(0, 1fr) 5rem auto; margin-bottom: .5rem }
  .instruction { grid-column: 1 / -1 }
}
