.replay-badge {
  grid-area: badge;
  justify-self: start;
  padding: 0.2rem 0.7rem;
  border-radius: 0.3rem;
  background: var(--amber);
  color: var(--deep);
  font-variant-numeric: tabular-nums;
  white-space: nowrap;
}

.replay-badge b { letter-spacing: 0.08em; text-transform: uppercase }

@media (max-height: 30rem) {
  .replay-badge { grid-area: title }
}

.winder {
  display: flex;
  flex: 1;
  align-items: center;
  gap: inherit;
}

/* The slider overhangs this by half of its thumb, so that the marks line up with its middle. */
.track { position: relative; flex: 1; height: 2rem; margin-inline: 8px }

.mark {
  position: absolute;
  inset-block: 0.4rem;
  width: 2px;
  margin-left: -1px;
  background: var(--pale);
}

input {
  position: absolute;
  inset: 0 -8px;
  width: calc(100% + 16px);
  max-width: none;
  height: 100%;
  margin: 0;
  accent-color: var(--amber);
  cursor: pointer;
  touch-action: none;
}
