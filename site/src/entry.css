.entry {
  padding: 0.375rem var(--margin) max(0.625rem, env(safe-area-inset-bottom));
  border-top: 1px dashed var(--faint);
  background: var(--shade);
}

.controls, form {
  display: flex;
  flex-direction: row;
  gap: 0.375rem;
}

:global(.left-handed) .controls { flex-direction: row-reverse }

form { flex: 1; min-width: 0 }

.controls :global(button) {
  flex: none;
  min-width: 2.75rem;
  min-height: 3rem;
  padding-inline: 0.625rem;
}

/* Safari zooms in on a field whose text is any smaller. */
form :global(input) {
  flex: 1;
  min-width: 0;
  min-height: 3rem;
  padding-inline: 0.25rem;
  font-size: 1rem;
}

/* On a narrow screen, or with large text, the buttons leave the field no room, so it goes above. */
@media (max-width: 22.4rem) {
  .controls { flex-wrap: wrap }
  form { display: contents }
  form :global(input) { flex-basis: 100%; order: -1 }
  .controls form button { flex: 1 }
}

@media print {
  .entry { display: none }
}
