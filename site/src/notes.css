ul {
  display: grid;
  grid-template-columns: repeat(auto-fill, minmax(min(19rem, 100%), 1fr));
  gap: 0.25rem;
  margin: 0;
  padding: 0;
  list-style: none;
}

li { margin: 0 }
p { color: var(--gold); font: italic 1.0625rem / 1.35 var(--font-heading) }

button {
  justify-content: start;
  width: 100%;
  height: auto;
  min-height: 1.75rem;
  padding: 0.15rem 0.6rem;
  border: 1px solid transparent;
  background: var(--card);
  font-size: 0.8125rem;
  font-weight: 400;
  text-align: start;
  white-space: normal;

  &:hover { background: #3a2466 }
  &[aria-current="true"] { border-color: var(--gold); background: #3a2466 }
}

@media (pointer: coarse) {
  button { min-height: 2.5rem }
}

/* Where ../style.css keeps the stage in view, a note is scrolled clear of it. */
.notes, button { scroll-margin-top: var(--sticky-height, 0) }
