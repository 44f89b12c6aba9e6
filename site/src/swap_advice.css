.swap {
  display: grid;
  gap: 0.5rem;
  padding: 0.75rem;
  border-radius: var(--radius);
  font-size: 0.875rem;
  background: color-mix(in srgb, var(--primary-text) 8%, transparent);
}
h4 { display: flex; align-items: center; gap: 0.375rem; font-size: inherit; color: var(--primary-text) }
h4, p { margin: 0 }
