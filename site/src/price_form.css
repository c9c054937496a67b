/* With the keyboard up, the field goes beside its label if it fits, to leave room for the rest. */
@media (max-height: 32rem) {
  label { display: flex; flex-wrap: wrap; gap: 0 0.75rem; align-items: center; white-space: nowrap }
  input { flex: 1 1 7rem; min-width: 0 }
}
