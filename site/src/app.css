.paper {
  display: flex;
  flex-direction: column;
  max-width: 36rem;
  min-height: 100dvh;
  margin-inline: auto;
  background: var(--paper);
  box-shadow: 0 0 2rem #0005;
}

.parts { flex: 1; padding-bottom: 1.5rem }

/* Whatever is focused or scrolled to stays clear of the foot. */
.parts :global(*) { scroll-margin-bottom: 16rem }

/* The foot is taller here, with its field above its buttons. */
@media (max-width: 22.4rem) {
  .parts :global(*) { scroll-margin-bottom: 21rem }
}

header { padding: 0.75rem var(--margin) }
p { margin: 0 }

.title {
  display: flex;
  flex-wrap: wrap;
  align-items: baseline;
  justify-content: space-between;
  margin-bottom: 0.625rem;
  padding-bottom: 0.375rem;
  border-bottom: 4px double var(--print);
}

h1 { margin: 0; font-size: clamp(1.125rem, 6vw, 1.75rem); font-weight: 700 }

.site {
  border-bottom: 1px dotted var(--faint);
  color: var(--pen);
  font-size: 1.5rem;
  font-weight: 700;
}

.sample {
  display: flex;
  gap: 0.5rem;
  align-items: center;
  margin-top: 0.625rem;
  color: var(--faint);
  font-size: 0.75rem;
  line-height: 1.2;
}

.sample button { flex: none; min-height: 2.75rem; margin-left: auto }

.unreadable { margin-top: 0.5rem }

.foot {
  position: sticky;
  bottom: 0;
  z-index: 5;
  border-top: 2px solid var(--print);
  background: var(--paper);
  box-shadow: 0 -0.25rem 0.75rem #0002;
}

/* Messages go at the top of the foot, where they cover none of its controls. */
.unsaved, .notices {
  grid-column: 1 / -1;
  order: -2;
  margin: 0.375rem var(--margin) 0;
  font-size: 0.8125rem;
}

.findings { margin-top: 1.5rem }

/* Back at a desk, the findings lie beside the tally. */
@media screen and (min-width: 56rem) {
  .paper { max-width: 62rem; min-height: calc(100dvh - 1.5rem); margin-top: 1.5rem }

  .parts, .foot {
    display: grid;
    grid-template-columns: repeat(2, minmax(0, 1fr));
    column-gap: 2rem;
    padding-inline: 1.5rem;
  }

  .parts { padding-top: 0.75rem }
  .findings { margin-top: 1rem }
  .foot { align-items: center }
  .foot :global(.entry) { order: -1; border: 0; background: none }
}

@media print {
  .paper {
    max-width: none;
    min-height: 0;
    box-shadow: none;
    print-color-adjust: exact;
  }

  .foot { position: static; box-shadow: none; break-inside: avoid }
  .sample button, .unsaved, .notices { display: none }
}
