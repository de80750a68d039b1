.release {
  position: relative;
  display: flex;
  flex-wrap: wrap;
  align-items: center;
  gap: 0.75rem;
}

.angle {
  width: 6em;
  color: var(--muted-foreground);
  font-size: 0.875rem;
  font-variant-numeric: tabular-nums;
  white-space: nowrap;
}

button {
  width: 8.5rem;
  height: 2.75rem;
  margin-inline-start: auto;
  font: 600 1.125rem var(--font-heading);
  white-space: nowrap;
}

@container (width < 28rem) {
  .release { gap: 0.5rem }
  label { position: absolute; opacity: 0; pointer-events: none }
  button { width: 7rem; padding: 0; font-size: 1rem }
}
