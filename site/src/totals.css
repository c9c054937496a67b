section { padding: 0.5rem var(--margin) }
h2, p { margin: 0 }

.headline {
  display: flex;
  gap: 0.5rem;
  align-items: center;
  justify-content: space-between;
}

.reached { font: 700 1.125rem/1.2 var(--font-heading) }

.share {
  color: var(--pen);
  font-size: 2.25rem;
  font-weight: 700;
  line-height: 1;
  white-space: nowrap;
}

.before {
  color: var(--faint);
  font-size: 0.9375rem;
  font-weight: 400;
  vertical-align: 0.35em;
  word-spacing: -0.35em;
}

.bar {
  display: flex;
  height: 0.875rem;
  margin-block: 0.3rem;
  border: 1px solid var(--print);
}

@media (prefers-reduced-motion: no-preference) {
  .bar span { transition: flex-grow 350ms ease-out }
}

.legend {
  display: flex;
  flex-wrap: wrap;
  column-gap: 0.25rem;
  justify-content: space-between;
  color: var(--faint);
  font-size: 0.75rem;
}

.legend i {
  display: inline-block;
  width: 0.7rem;
  height: 0.7rem;
  margin-right: 0.25rem;
  border: 1px solid var(--print);
  vertical-align: -1px;
}

.fill-right { background: var(--pen) }
.fill-ours { background: color-mix(in srgb, var(--pen) 45%, var(--paper)) }

.fill-caught {
  background: repeating-linear-gradient(120deg, var(--pen) 0 2px, transparent 2.5px 4.5px);
}

.fill-taken { background: radial-gradient(var(--red-pen) 1px, transparent 1.3px) 0 0 / 4px 4px }

.bill { margin-top: 0.125rem; font-size: 0.8125rem }

/* With the keyboard up, or the phone on its side, the rows need the room. */
@media screen and (max-height: 32rem) {
  .breakdown { display: none }
}
