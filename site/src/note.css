.note {
  margin: 0 0 0.375rem;
  overflow: hidden;
  color: var(--faint);
  font-size: 0.8125rem;
  text-overflow: ellipsis;
  white-space: nowrap;
}

.note.problem { color: var(--red-pen) }

/* These are never cut short, since a refusal's reason comes last, and so does a row's removal. */
.note.problem, .note.removal { white-space: normal; overflow-wrap: anywhere }
