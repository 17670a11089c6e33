.order {
  display: flex;
  flex-wrap: wrap;
  align-items: center;
  gap: .75rem 1rem;
  padding: 1rem 1.25rem;
  border: 1px solid var(--border);
  border-radius: var(--radius);
  background: var(--sheet);
}

.order > div { flex: 1 1 14rem }
.order p { margin: 0 }
.where { font-size: .875rem; font-weight: 600; color: var(--muted-foreground) }
.force { margin: .1rem 0; font-size: 2.75rem; line-height: 1.1; font-weight: 800; letter-spacing: -.02em }
.done { min-width: 9rem; min-height: 4rem; font-size: 1.125rem }
