/* On a wide screen these lie on the sand. */
.controls {
  position: relative;
  display: flex;
  flex-wrap: wrap;
  justify-content: space-between;
  gap: 0.4rem;
  margin-top: -2.5rem;
  padding: 0 1.75rem;
  pointer-events: none;
}

.group {
  display: flex;
  align-items: center;
  gap: 0.4rem;
  color: var(--pale);
  pointer-events: auto;
}

.group > span { margin-right: 0.2rem }

@media (max-width: 48rem) {
  .controls { margin-top: 0; padding: 0.25rem 0.75rem 0 }
  .group { gap: 0.25rem }
  button { padding-inline: 0.6rem }
}

/* An upright tank on a phone that's been turned has too thin a strip of sand for these to lie on,
   so they shrink into the room at its sides. */
@media (max-height: 30rem) {
  .beside-tank { padding-inline: 0.75rem }
  .beside-tank .group { gap: 0.25rem }
  .beside-tank button { padding-inline: 0.6rem }
  .beside-tank .wide-only { display: none }
}
