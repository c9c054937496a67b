.source { color: var(--faint); font-size: 0.75rem; font-style: italic }
