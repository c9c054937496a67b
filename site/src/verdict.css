.ranking {
  width: auto;
  margin: 0;
  padding: 0;
  border: 0;
  border-top: 1px solid var(--print);
  border-radius: 0;
  background: none;
}

.ranking :global(table) { width: 100% }
.ranking :global(.wrap) { min-width: 0 }
.ranking :global(tr) { --row-background: var(--paper) }

.ranking :global(:is(th, td)) {
  padding: 0.375rem var(--margin);
  border-color: var(--rule);
  background: var(--paper);
}

.ranking :global(:is(th, td):nth-child(2)) { padding-inline: 0.375rem }

.ranking :global(th) {
  color: var(--faint);
  font: 700 0.6875rem/1.3 var(--font-sans);
  letter-spacing: 0.09em;
  text-transform: uppercase;
}

.offer {
  display: block;
  color: var(--print);
  font-size: 0.9375rem;
  font-weight: 400;
}

.offer.ticked::after { content: "\a0✓"; color: var(--pen); font-weight: 700 }
small { color: var(--faint); font-size: 0.8125rem; font-weight: 400 }
b { color: var(--pen); font-size: 1.125rem }

.gauge {
  display: flex;
  width: 3.5rem;
  height: 0.5rem;
  margin-left: auto;
  border: 1px solid var(--print);
}

.gauge span { background: var(--pen) }

.ceiling { padding-bottom: 0; color: var(--red-pen) }

@media (max-width: 22.4rem) {
  .ranking :global(:is(th, td):first-child) { padding-right: 0 }
  .ranking :global(:is(th, td):last-child) { padding-left: 0.25rem }
  .offer, .cost { font-size: 0.8125rem }
  .gauge { width: 2.5rem }
}
