.wrong {
  color: var(--red-pen);
  font-weight: 700;
  text-decoration: underline;
  text-underline-offset: 0.15em;
}

.gap { position: relative }

.gap::after {
  content: "^";
  position: absolute;
  top: 0.7em;
  left: -0.5ch;
  color: var(--red-pen);
  font-weight: 700;
  line-height: 1;
}
