h2 { margin-inline-end: auto }
select { width: auto }
.segmented { align-self: start; justify-self: start }
.skeleton { height: 20rem }

.key {
  display: flex;
  flex-wrap: wrap;
  gap: 0.25rem 1rem;
  padding: 0;
  font-size: 0.8125rem;
  color: var(--muted-foreground);
}
.key li { display: flex; align-items: center; gap: 0.375rem; margin: 0 }
.key li::before { content: ""; flex: none; width: 1.5rem }
.key .bad::before { border-top: 4px solid var(--bad) }
.key .good::before { border-top: 2px solid var(--good) }
.key .discounted::before { border-top: 2px dashed var(--muted-foreground) }
