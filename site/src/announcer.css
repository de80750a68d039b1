/* The announcer's words are written along the front of the stage. */
.announcer {
  position: absolute;
  inset: auto 3% 0.6% 15%;
  display: grid;
  place-items: center;
  min-height: 6.8%;
  padding-inline-end: 9%;
  color: var(--cream);
  font: italic max(2.9cqw, min(0.8125rem, 3.8cqw)) / 1.05 var(--font-heading);
  white-space: nowrap;
  pointer-events: none;
}

.call {
  color: #ffdf8e;
  font-size: 1.15em;
  font-style: normal;
  font-weight: 700;
  animation: pop 0.22s ease-out;
}

.long {
  font-size: max(2.7cqw, min(0.8125rem, 3.8cqw));
  text-align: center;
  white-space: normal;
  text-wrap: balance;
}

@container (width < 32rem) {
  .announcer { padding: 0 }
  .call { font-size: 1em }

  /* Two rows are taller than the front of the stage, so a long line gets a board of its own. */
  .long {
    display: grid;
    align-items: center;
    width: 100%;
    min-height: max(2.4em, 6.2cqw);
    border: 1px solid var(--gold);
    border-radius: 4px;
    background: #1c1430;
  }
}

@media (prefers-reduced-motion: reduce) {
  .call { animation: none }
}
