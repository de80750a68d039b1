.winding {
  display: grid;
  grid-template-rows: auto minmax(9rem, 1fr) auto;
  gap: 0.75rem;
  min-height: 0;
}

.spools {
  display: grid;
  grid-template-columns: minmax(0, 1fr) auto;
  align-items: center;
  gap: 0.5rem;

  h2 { grid-column: 1 / -1 }
}

.choices { display: grid; gap: 0.25rem }

.choice {
  display: grid;
  gap: 0;
  justify-content: start;
  height: auto;
  min-height: 0;
  padding: 0.15rem 0.5rem;
  border: 1px solid color-mix(in srgb, var(--tint) 45%, transparent);
  background: color-mix(in srgb, var(--tint) 10%, var(--background));
  line-height: 1.15;
  text-align: start;
  touch-action: manipulation;

  &:hover:enabled { background: color-mix(in srgb, var(--tint) 22%, var(--background)) }
}

b { color: var(--tint); font-weight: 600 }
small { color: var(--muted-foreground); font-size: 0.75rem; font-weight: 400 }

.length { white-space: nowrap }

.wraps {
  display: grid;
  grid-template-rows: auto 1fr;
  min-height: 0;

  header { display: flex; align-items: center; gap: 0.25rem }
  h2 { flex: 1 }
}

.scroller {
  overflow-y: auto;
  padding: 0.25rem;
  border-radius: var(--radius);
  background: rgb(0 0 0 / 0.25);

  p { padding: 0.75rem; font-size: 0.875rem }
}

.scroller :global(ul) { gap: 2px }

.scroller :global(li) {
  min-height: 0;
  padding: 0;
  gap: 0;
  border: 0;
  background: var(--card);
}

.scroller :global(li > button) { width: 1.5rem; height: 1.65rem; min-height: 0; padding: 0.35rem 0.45rem }

.cue {
  display: flex;
  flex: 1;
  align-items: center;
  gap: 0.5rem;
  padding-inline-start: 0.5rem;
  border-inline-start: 3px solid var(--tint);
  font-size: 0.875rem;
  transition: opacity 0.2s, background 0.2s;

  button { width: 1.75rem; height: 1.65rem; min-height: 0; margin-inline-start: auto; padding: 0 }
  &.running { background: color-mix(in srgb, var(--tint) 25%, transparent) }
  &.off { opacity: 0.5 }
}

.gauge { display: grid; gap: 0.25rem }

.bar {
  display: flex;
  align-items: center;
  height: 0.75rem;

  span { height: 4px; background: var(--ribbon) }

  .wound {
    height: 100%;
    border-radius: 3px;
    background: repeating-linear-gradient(105deg, var(--ribbon) 0 5px, #8a0d20 5px 7px);
  }
}

.sum { color: var(--muted-foreground); font-size: 0.8125rem; font-variant-numeric: tabular-nums }

.forecast {
  font-size: 0.9375rem;
  font-weight: 600;

  &.good { color: var(--gold) }
  &.bad { color: #ff8f8f }
}

@media (width < 42rem) {
  .winding { grid-template-rows: none }
  .spools { grid-template-columns: minmax(0, 1fr) minmax(0, 2.1fr) }
  .choices { grid-template-columns: repeat(2, minmax(0, 1fr)); gap: 0.35rem }
  .choice { min-height: 2.85rem; padding-inline: 0.4rem; white-space: normal }
  .wraps { order: 1 }
}

@media (pointer: coarse) {
  .scroller :global(li > button) { width: 2.25rem; height: 2.25rem; padding: 0.65rem 0.8rem }
  .cue button { width: 2.5rem; height: 2.25rem }
}
