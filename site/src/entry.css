.entry {
  padding: 0.375rem var(--margin) max(0.625rem, env(safe-area-inset-bottom));
  border-top: 1px dashed var(--faint);
  background: var(--shade);
}

.note {
  margin: 0 0 0.375rem;
  overflow: hidden;
  color: var(--faint);
  font-size: 0.8125rem;
  text-overflow: ellipsis;
  white-space: nowrap;
}

.note.problem { color: var(--red-pen); font-weight: 700 }

.controls, form {
  display: flex;
  flex-direction: row;
  gap: 0.375rem;
}

form, input { flex: 1; min-width: 0 }
input, button { min-height: 3rem; margin: 0 }
button { flex: none; padding-inline: 0.625rem }

/* Safari zooms in on a field whose text is any smaller. */
input { padding-inline: 0.5rem; color: var(--pen); font-size: 1rem }
input::placeholder { font-family: var(--font-sans) }

@media print {
  .entry { display: none }
}
