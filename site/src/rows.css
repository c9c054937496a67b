ul {
  margin: 0;
  padding: 0;
  list-style: none;
}

.ruled {
  display: flex;
  margin: 0;
  border-bottom: 1px solid var(--rule);
}

li { outline: none }

.headings { border-color: var(--print) }
.headings > span { padding-block: 0.3rem }

.tick, .fee, .site-cell {
  display: grid;
  flex: none;
  place-content: center;
  place-items: center;
  text-align: center;
}

.tick { width: var(--tick-width) }
.fee { width: var(--fee-width) }
.site-cell { width: calc(var(--tick-width) + var(--fee-width)) }

/* The real checkbox is invisible, and covers the whole cell so that a thumb can't miss it. */
label.tick {
  position: relative;
  gap: 0;
  margin: 0;
  grid-template-columns: auto;
}

.tick input {
  grid-area: auto;
  position: absolute;
  inset: 0;
  width: 100%;
  height: 100%;
  margin: 0;
  opacity: 0;
}

.tick:has(:focus-visible) { outline: 2px solid var(--ring); outline-offset: -3px }
.tick:has(:disabled) svg { opacity: 0.45 }

.tick svg {
  width: 2rem;
  height: 2rem;
  fill: none;
  stroke: var(--print);
  stroke-width: 1.5;
  pointer-events: none;
}

.tick .pen {
  stroke: var(--pen);
  stroke-width: 3;
  stroke-linecap: round;
  stroke-linejoin: round;
}

button.fee { gap: 0; border-radius: 0; outline-offset: -3px }
.long :global(.price) { font-size: 0.6875rem; letter-spacing: -0.05em }
.is-ours :global(.stamp) { color: var(--pen) }

.tally {
  flex: 1;
  min-width: 0;
  padding-inline: 0.75rem;
  border-left: var(--margin-line);
  border-radius: 0;
}

:global(.left-handed) .ruled { flex-direction: row-reverse }
:global(.left-handed) .tally { border-right: var(--margin-line); border-left: 0 }

:global(.left-handed) button.tally {
  grid-template: "plus name name" auto "plus marks count" auto / auto 1fr auto;
}

button.tally {
  display: grid;
  grid-template: "name name plus" auto "marks count plus" auto / 1fr auto auto;
  gap: 0.125rem 0.625rem;
  align-items: center;
  padding-block: 0.4rem;
  text-align: start;
  outline-offset: -3px;
  user-select: none;
}

button.tally.latest { background: var(--highlighter) }
button.tally:active .plus { background: var(--pen); color: var(--paper) }

.name { grid-area: name; font-size: 1rem; line-height: 1.3 }
.marks { grid-area: marks }

.count {
  grid-area: count;
  color: var(--pen);
  font-size: 1.125rem;
  font-weight: 700;
  line-height: 1;
}

.plus {
  grid-area: plus;
  display: grid;
  place-items: center;
  width: 2rem;
  height: 2rem;
  border: 1.5px solid var(--pen);
  border-radius: 50%;
  color: var(--pen);
}

/* The whole cell is the button, so a narrow phone can spare the plus sign. */
@media print, (max-width: 22.4rem) {
  .plus { display: none }
  button.tally { column-gap: 0 }
}
