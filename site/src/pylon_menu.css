.notice {
  display: flex;
  flex-wrap: wrap;
  align-items: center;
  gap: .35rem 1rem;
  margin: 0;
  padding: .35rem .4rem .35rem .8rem;
  border-radius: var(--radius);
  background: color-mix(in srgb, var(--sky) 45%, var(--sheet));
  font-size: .875rem;
}

.notice span { flex: 1 1 16rem }

.loose-ends { margin: 0; padding-inline-start: 1.25rem }
