.help { display: grid; gap: 1rem; font-size: 0.9375rem }
header { display: flex; align-items: center; justify-content: space-between }
h2 { font-size: 1.5rem }
ol { display: grid; gap: 0.5rem; margin: 0; padding-inline-start: 1.25rem }
b { color: var(--gold) }

.help :global(dl) { font-size: 0.875rem }

@media (hover: none) {
  .help :global(dl) { display: none }
}
