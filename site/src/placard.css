footer {
  display: grid;
  grid-template-columns: minmax(0, 1.15fr) minmax(0, 1fr) minmax(0, 1fr);
  gap: 0.75rem 2.75rem;
  padding: 1.1rem 1.75rem 0;
  color: var(--dim);
}

h2 {
  margin-bottom: 0.3rem;
  font: 500 1.6rem var(--font-heading);
  color: var(--pale);
}

p {
  font-size: 0.95rem;
  line-height: 1.4;
}

/* The overs ride high and the unders low, so that the list looks like the weave that it describes. */
ol {
  display: flex;
  gap: 0.25rem;
  margin: 0;
  padding: 0;
  list-style: none;
}

li {
  display: flex;
  flex: 0 1 2.5rem;
  flex-direction: column;
  align-items: center;
  min-width: 0;
  margin: 0;
}

li.under {
  flex-direction: column-reverse;
  margin-top: 1.6rem;
  align-self: start;
}

li span { font-size: 0.75rem }

li b {
  width: 1.6rem;
  border: 2px solid;
  border-radius: 50%;
  font-size: 0.85rem;
  line-height: calc(1.6rem - 4px);
  text-align: center;
}

li.under b { border-style: dotted }
