.strokes {
  display: flex;
  flex-wrap: wrap;
  gap: 0.125rem 0.375rem;
  min-height: 1.625rem;
}

.five {
  width: 2.25rem;
  height: 1.625rem;
  stroke: var(--pen);
  stroke-width: 2;
  stroke-linecap: round;
}

.latest { stroke-width: 3 }

@media (prefers-reduced-motion: no-preference) {
  .latest {
    stroke-dasharray: 1;
    animation: draw 220ms ease-out;
  }
}

@keyframes draw {
  from { stroke-dashoffset: 1 }
}
