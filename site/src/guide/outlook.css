.queue { display: grid; gap: .6rem }
h3 { margin: 0; font-size: 1rem }
li { margin: 0 }

.bolts { display: flex; flex-wrap: wrap; gap: .3rem; margin: 0; padding: 0; list-style: none }
.bolts li { padding: .15rem .65rem; border: 1.5px solid var(--bad); border-radius: 1rem; color: var(--bad); font-weight: 700 }
.bolts li:first-child { background: var(--bad); color: var(--on-color) }

.steps { display: grid; gap: .2rem; margin: 0; padding-inline-start: 1.25rem; color: var(--muted-foreground); overflow-wrap: anywhere }
.steps .done { text-decoration: line-through }
.steps [aria-current] { color: var(--foreground); font-weight: 600 }
.stats > div { padding: 0; border: 0 }
