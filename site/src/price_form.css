/* With the keyboard up, the field goes beside its label, to leave room for what's below it. */
@media (max-height: 32rem) {
  label { display: flex; gap: 0.75rem; align-items: center; white-space: nowrap }
  input { flex: 1; min-width: 0 }
}
