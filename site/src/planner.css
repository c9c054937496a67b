section { margin-top: 1rem }

label {
  display: flex;
  gap: 1rem;
  align-items: center;
  justify-content: space-between;
  padding: 0.875rem var(--margin) 0;
  font-size: 0.9375rem;
}

input {
  flex: none;
  width: 7rem;
  min-height: 3rem;
  font-size: 1.125rem;
  text-align: right;
}

input:invalid { border-color: var(--red-pen); color: var(--red-pen) }

.suggestion { padding: 0.875rem var(--margin) 0 }

.suggestion p {
  margin: 0 0 0.75rem;
  font: 1.0625rem/1.4 var(--font-heading);
  overflow-wrap: anywhere;
}

.suggestion .left-out { color: var(--red-pen); font-size: 1rem; font-style: italic }

b { color: var(--pen) }
button { width: 100%; min-height: 3rem }

@media print {
  section { display: none }
}
