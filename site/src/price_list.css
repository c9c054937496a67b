section { margin-top: 1.5rem }

ul {
  margin: 0;
  padding: 0;
  list-style: none;
}

li { margin: 0; border-bottom: 1px solid var(--rule); break-inside: avoid }

/* The whole line is the button, and its margin runs on from Part A's. */
button.line {
  display: flex;
  gap: 0;
  align-items: stretch;
  width: 100%;
  min-height: 3rem;
  border-radius: 0;
  text-align: start;
  outline-offset: -3px;
}

.amount, .ending { display: grid; align-content: center }
.amount { flex: none; width: calc(var(--tick-width) + var(--fee-width)); justify-content: center }

.ending {
  flex: 1;
  min-width: 0;
  padding: 0.4rem 0.75rem;
  border-left: var(--margin-line);
  font-size: 1rem;
}

:global(.left-handed) button.line { flex-direction: row-reverse }
:global(.left-handed) .ending { border-right: var(--margin-line); border-left: 0 }
