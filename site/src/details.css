/* The owners share one line, so that they and Save stay in view above the keyboard. */
.owners { display: flex; gap: 0.625rem; justify-content: space-between }

.owners label {
  display: flex;
  gap: 0.3rem;
  align-items: center;
  min-width: min-content;
  min-height: 2.75rem;
  margin: 0;
  font-size: 0.8125rem;
  line-height: 1.1;
}

.owners input { flex: none; width: 1.25rem; height: 1.25rem; margin: 0 }
