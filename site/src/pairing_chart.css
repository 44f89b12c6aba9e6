.chart { --plate-width: clamp(6.25rem, 30%, 14rem) }

.heads {
  display: flex;
  justify-content: space-between;
  margin-bottom: 0.25rem;
  font-size: 0.75rem;
  font-weight: 600;
  letter-spacing: 0.06em;
  text-transform: uppercase;
  color: var(--muted-foreground);
}

.plot { position: relative }
.lines {
  position: absolute;
  left: var(--plate-width);
  width: calc(100% - 2 * var(--plate-width));
  height: 100%;
}

.line { fill: none; stroke: var(--good); transition: opacity 120ms }
.line.bad { stroke: var(--bad) }
.line.faded { opacity: 0.12 }
.line path { vector-effect: non-scaling-stroke }
.line .discounted { stroke-dasharray: 4 4; opacity: 0.45 }

.plate {
  position: absolute;
  display: flex;
  align-items: center;
  gap: 0.375rem;
  width: var(--plate-width);
  min-height: 40px;
  padding-inline: 0.5rem;
  translate: 0 -50%;
  border: 1px solid var(--input);
  border-radius: var(--radius);
  color: inherit;
  background: var(--card);
  line-height: 1.1;
  text-decoration: none;
}
.plate.trailer { right: 0 }
.plate:hover { box-shadow: 0 0 0 2px var(--primary-text) }
.plate span { display: grid; flex: 1; min-width: 0 }
.plate b { overflow-wrap: anywhere }
.plate small { font-size: 0.6875rem; color: inherit }
.plate.suspect { border-color: var(--bad); color: var(--background); background: var(--bad) }
.plate.undecided {
  border-color: var(--undecided);
  background: color-mix(in srgb, var(--undecided) 20%, var(--card));
}
