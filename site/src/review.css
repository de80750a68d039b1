/* The card lies over the stage, above his words and to the right of his hat. */
.review {
  position: absolute;
  grid-area: 1 / 1 / 2 / 2;
  inset: 8% 0 auto;
  display: flex;
  flex-direction: column;
  align-items: center;
  gap: 0.5rem;
  width: min(30rem, 78%);
  max-height: 84%;
  margin-inline: auto;
  padding: 1.1rem 1.25rem 1.25rem;
  border-radius: 4px;
  outline: 1px solid #b48a3a;
  outline-offset: -6px;
  background: var(--cream);
  box-shadow: 0 0.75rem 2rem rgb(0 0 0 / 0.5);
  color: #33203f;
  text-align: center;
  animation: pop 0.3s ease-out;

  &.low { inset: auto 0 8% }
  header { display: flex; align-items: center; gap: 0.75rem }
  h2 { color: #b3122a; font-size: 1.75rem; line-height: 1 }
}

.stars {
  color: #a08f6c;
  font-size: 1.75rem;
  line-height: 1;

  .earned { color: #cf8f0a }
}

.summary { font-size: 0.9375rem; line-height: 1.35 }

.tricks, .showpieces {
  display: flex;
  flex-wrap: wrap;
  justify-content: center;
  gap: 0.25rem;
  margin: 0;
  padding: 0;
  list-style: none;

  li {
    margin: 0;
    padding: 0.05rem 0.5rem;
    border-radius: 1rem;
    background: #efdfbd;
    font: italic 0.9375rem / 1.35 var(--font-heading);
  }

  .showpiece { background: #3a2466; color: #ffdf8e }
}

.tricks { max-height: 5rem; overflow-y: auto }

.more {
  display: flex;
  align-items: center;
  gap: 0.25rem;
  color: #b3122a;
  font-size: 0.8125rem;
  font-weight: 600;
  line-height: 1;
}

.buttons {
  display: flex;
  gap: 0.5rem;
  margin-top: 0.25rem;

  button:not(.primary) { border: 1px solid #b48a3a; background: none; color: inherit }
}

@container (width < 32rem) {
  /* Here it needs the stage's whole width, so it stays above his hat. */
  .review {
    top: 1%;
    gap: 0.3rem;
    width: 96%;
    max-height: 84.5%;
    padding: 0.75rem;

    &.low { bottom: 14.5% }
    h2 { font-size: 1.25rem }
  }

  .stars { font-size: 1.25rem }
  .summary, .tricks li, .showpieces li { font-size: 0.8125rem }
  .buttons { margin: 0 }
}

@container (width < 22rem) {
  .review { gap: 0.2rem; padding: 0.6rem }
  .buttons button { padding-inline: 0.5rem }
  .tricks li, .showpieces li { padding-inline: 0.35rem; font-size: 0.75rem }
}

/* The stage doesn't grow with the text. Once it's too small to hold the card, that goes below it. */
@container (width < 18.5rem) {
  .review {
    position: relative;
    grid-area: auto;
    width: 100%;
    max-height: none;
    animation: none;

    /* This leaves room for the line about scrolling, which comes once the tricks are measured. */
    scroll-margin-bottom: 2rem;

    &, &.low { inset: auto }
    header { flex-wrap: wrap; justify-content: center; gap: 0.2rem 0.5rem }
  }

  .tricks { max-height: 3.5rem }

  .buttons {
    flex-wrap: wrap;
    gap: 0.3rem;
    width: 100%;

    button { flex: auto }
  }
}

@media (prefers-reduced-motion: reduce) {
  .review { animation: none }
}
