footer {
  display: grid;
  grid-template-columns: minmax(0, 1.15fr) minmax(0, 1fr) minmax(0, 1fr);
  gap: 0.75rem 2.75rem;
  /* The height is fixed, so that the tank doesn't change size with the words. */
  height: 8.5rem;
  padding: 1rem 1.75rem 0;
  color: var(--dim);
}

h2 {
  margin-bottom: 0.3rem;
  font: 500 1.6rem var(--font-heading);
  color: var(--pale);
}

p {
  font-size: 0.95rem;
  line-height: 1.4;
}

/* The overs ride high and the unders low, so that the list looks like the weave that it describes. */
ol {
  display: flex;
  gap: 0.25rem;
  margin: 0;
  padding: 0;
  list-style: none;
}

li {
  display: flex;
  flex: 0 1 2.5rem;
  flex-direction: column;
  align-items: center;
  min-width: 0;
  margin: 0;
}

li.under {
  flex-direction: column-reverse;
  margin-top: 1.6rem;
  align-self: start;
}

li span { font-size: 0.75rem }

li b {
  width: 1.6rem;
  border: 2px solid;
  border-radius: 50%;
  font-size: 0.85rem;
  line-height: calc(1.6rem - 4px);
  text-align: center;
}

li.under b { border-style: dotted }

@media (max-width: 62rem) {
  footer {
    grid-template: 1fr 6.25rem / repeat(2, minmax(0, 1fr));
    gap: 0 1rem;
    height: 12.5rem;
    padding-top: 0.7rem;
  }

  .commentary { grid-column: span 2 }
  h2 { margin-bottom: 0.1rem; font-size: 1.3rem }
  p { font-size: 0.875rem }
}

@media (max-width: 48rem) {
  footer { grid-template-columns: minmax(0, 1fr) minmax(0, 1.1fr); padding-inline: 0.75rem }
  ol { gap: 0 }
  li span { font-size: 0.6rem }
  li b { width: 1.3rem; font-size: 0.7rem; line-height: calc(1.3rem - 4px) }
}

/* A phone on its side has no room for the ruler. */
@media (max-height: 30rem) {
  footer {
    grid-template: 100% / minmax(0, 1fr) min(16rem, 42%);
    height: 4rem;
    padding: 0.25rem 0.75rem 0;
  }

  footer > :global(.ruler) { display: none }
  .commentary { grid-column: auto }
  h2 { margin: 0; font-size: 1.15rem; line-height: 1.25 }
  footer h3 { margin: 0.1rem 0; font-size: 0.65rem }
  p { font-size: 0.8rem; line-height: 1.25 }
  ol { gap: 0 }
  li span { font-size: 0.65rem; line-height: 1.1 }
  li b { width: 1.3rem; font-size: 0.7rem; line-height: calc(1.3rem - 4px) }
  li.under { margin-top: 0.6rem }
}
