.playbill { display: grid; gap: 0.3rem }

.playbill :global([role="tablist"]) {
  display: grid;
  grid-template-columns: repeat(5, 1fr);
  gap: 0.3rem;
  margin: 0;
  overflow: visible;
  border: 0;
  box-shadow: none;
}

.playbill :global([role="tab"]) {
  display: grid;
  gap: 0;
  place-content: center;
  height: 2.6rem;
  margin: 0;
  padding: 0;
  border: 1px solid transparent;
  border-radius: 6px;
  background: var(--card);
  box-shadow: none;
}

.playbill :global([role="tab"][aria-selected="true"]) { border-color: var(--gold); background: #3a2466 }
.playbill :global([role="tab"]:last-child) { grid-column: span 2 }
.playbill :global([role="tabpanel"]) { margin: 0.7rem 0 0; padding: 0 }

.playbill :global(.encores) {
  border-color: transparent;
  background: var(--card);

  small { margin-inline-start: auto; color: var(--muted-foreground) }
}

.playbill :global([role="menu"]) {
  min-width: var(--anchor-width);
  max-height: min(18.25rem, var(--available-height));

  .numeral { min-width: 6em }
  .won { font-size: 0.875rem }
}

.numeral { color: var(--cream); font: 600 0.9375rem / 1.2 var(--font-heading) }
.won { color: var(--gold); font-size: 0.6875rem; line-height: 1; letter-spacing: 1px }

.act { display: grid; gap: 0.75rem }
h2 { font-size: 1.5rem; line-height: 1.1 }
.advice { font: italic 1.0625rem / 1.35 var(--font-heading); color: #ddd3ee }

.goals {
  display: grid;
  gap: 0.6rem;
  margin: 0;
  padding: 0.85rem 0;
  border-block: 1px solid rgb(227 182 87 / 0.3);
  font-size: 0.9rem;
  line-height: 1.4;
  list-style: none;

  li { display: flex; gap: 0.6rem; margin: 0 }
}

.star { color: var(--gold); font-size: 1.25rem; line-height: 1 }

details {
  margin: 0;
  padding: 0;
  border: 0;
  color: var(--muted-foreground);
  font-size: 0.875rem;
}

summary { padding: 0; font-weight: 400 }
.prompt { margin-top: 0.4rem; color: var(--cream) }

.placard {
  display: none;
  margin-top: 0.4rem;
  font-size: 0.8125rem;
  line-height: 1.25;

  .title { color: var(--cream); font: 700 1.125rem / 1.2 var(--font-heading) }
}

@media (width < 42rem) {
  .placard { display: block }
}
