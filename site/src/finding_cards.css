section { display: grid; gap: 0.75rem; align-content: start; --tone: var(--muted-foreground) }
.has-suspects { --tone: var(--bad) }
.has-toss-ups, .has-units-to-check { --tone: var(--undecided) }

h2 { display: flex; align-items: center; gap: 0.625rem; margin: 0; font-size: 1rem }
h3 { margin: 0; font-size: 1rem; font-weight: 400 }
p, article > * { margin: 0 }
article { display: grid; gap: 0.5rem; padding-top: 0.75rem; border-top: 1px solid var(--border) }

details { padding: 0; border: 0; border-top: 1px solid var(--border) }
summary { color: var(--muted-foreground) }
details article + article { margin-top: 0.75rem }

.suspects h3 { margin-bottom: 0.25rem; font-size: 1.25rem }
.suspects article { grid-template-columns: minmax(0, 1fr) auto; align-items: start }

.emblem {
  display: grid;
  place-items: center;
  width: 2rem;
  height: 2rem;
  border-radius: var(--radius);
  color: var(--tone);
  background: color-mix(in srgb, var(--tone) 12%, transparent);
}

.title { display: flex; flex-wrap: wrap; align-items: center; justify-content: space-between; gap: 0.25rem 0.5rem }
