h3 { font-size: 1rem; font-weight: 400 }
p { font-size: 0.875rem }

.suspects { display: grid; gap: 0.75rem; align-content: start; --tone: var(--muted-foreground) }
.suspects.has-suspects { --tone: var(--bad) }
.suspects h2 { display: flex; align-items: center; gap: 0.625rem; font-size: 1rem }
.suspects h3 { font-size: 1.25rem }
.suspects article {
  display: grid;
  grid-template-columns: minmax(0, 1fr) auto;
  align-items: start;
  gap: 0.75rem;
  padding-top: 0.75rem;
  border-top: 1px solid var(--border);
}
.emblem {
  display: grid;
  place-items: center;
  width: 2rem;
  height: 2rem;
  border-radius: var(--radius);
  color: var(--tone);
  background: color-mix(in srgb, var(--tone) 12%, transparent);
}

.toss-up { display: grid; gap: 0.5rem; padding: 1rem }
.title { display: flex; flex-wrap: wrap; align-items: center; justify-content: space-between; gap: 0.25rem 0.5rem }
