.replay {
  display: grid;
  gap: 0.4rem;
  padding-top: 0.5rem;
  border-top: 1px solid rgb(227 182 87 / 0.3);
}

.timeline {
  position: relative;
  display: flex;
  flex-wrap: wrap;
  align-items: center;
  gap: 0.75rem;

  button { width: 4.5rem }
}

.time {
  min-width: 3.4em;
  color: var(--cream);
  font-variant-numeric: tabular-nums;
  text-align: end;
  white-space: nowrap;
}

.steps { display: flex; flex-wrap: wrap; gap: 0.4rem }
.back { margin-inline-start: auto }

button { white-space: nowrap; touch-action: manipulation }
button[aria-pressed="true"] { background: var(--gold); color: var(--darkness) }

@container (width < 28rem) {
  .timeline { gap: 0.5rem }
  label { position: absolute; opacity: 0; pointer-events: none }

  .steps {
    gap: 0.25rem;

    button { flex: auto; padding-inline: 0.4rem; font-size: 0.8125rem }
  }
}
