.pair { display: grid; grid-template-columns: repeat(2, minmax(0, 1fr)); gap: 1rem }
.send { width: 100%; min-height: 3rem; font-size: 1rem }

.symptoms { display: grid; grid-template-columns: repeat(auto-fit, minmax(11rem, 1fr)); gap: 0.5rem }
.symptoms label {
  display: flex;
  align-items: center;
  gap: 0.5rem;
  width: auto;
  min-height: 3.25rem;
  padding-inline: 0.75rem;
  border: 1px solid var(--input);
  border-radius: var(--radius);
  cursor: pointer;
}
.symptoms input { margin: 0 }
.symptoms label:has(:checked) {
  border-color: var(--bad);
  background: color-mix(in srgb, var(--bad) 10%, transparent);
}
