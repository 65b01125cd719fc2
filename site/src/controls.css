/* On a wide screen these lie on the sand. The height is fixed and any second row goes above it, so
   that a replay's picture is the same size as the live one. */
.controls {
  position: relative;
  display: grid;
  grid-template: "first choice again view" / auto minmax(0, 1fr) auto auto;
  align-content: end;
  gap: 0.25rem 1rem;
  height: 2.25rem;
  margin-top: -2.5rem;
  padding: 0 1.75rem;
  pointer-events: none;
}

.group {
  display: flex;
  align-items: center;
  gap: 0.4rem;
  color: var(--pale);
  white-space: nowrap;
  pointer-events: auto;
}

.group > span { margin-right: 0.2rem }
.first { grid-area: first; justify-self: start }
.replaying .first { grid-column-end: choice; justify-self: stretch }
.choice { grid-area: choice; justify-self: start }

/* Watch again is at the end that's anchored, so it doesn't move when Carry on from here appears. */
.again { grid-area: again; justify-self: end }
.view { grid-area: view; justify-self: end }

/* Where there's too little room, a button that has an icon goes without its words. */
@media (max-width: 78rem), (pointer: coarse) and (max-width: 88rem) {
  .first :global(.words) { display: none }
}

@media (max-width: 71rem), (pointer: coarse) and (max-width: 79rem) {
  .controls { column-gap: 0.5rem }
  .controls :global(.words) { display: none }
  .controls :global(button) { padding-inline: 0.6rem }

  /* Its words go on two lines. */
  .controls .carry-on { padding: 0 0.45rem; font-size: 0.75rem; line-height: 1.05; white-space: pre }
}

@media (max-width: 52rem) {
  .controls { padding-inline: 0.75rem }
  .group { gap: 0.25rem }
}

@media (max-width: 48rem) {
  .controls { margin-top: 0 }
}

/* This is too narrow for one row with all of its words, and too wide to need two. */
@media (min-width: 38.01rem) and (max-width: 45rem) {
  .controls { column-gap: 0.25rem }
  #watch-again span { display: none }
}

@media (max-width: 38rem) {
  .controls {
    grid-template: "first first choice" auto "again view view" auto / auto 1fr auto;
    column-gap: 0.25rem;
  }

  .again { flex-direction: row-reverse; justify-self: start }
  #watch-again { font-size: 0.875rem }
}

@media (max-width: 24rem) {
  .controls :global(button) { padding-inline: 0.45rem }
  #watch-again :global(svg) { display: none }
}

@media (max-width: 22rem) {
  .group { gap: 0.15rem }
  .controls :global(button) { padding-inline: 0.3rem; font-size: 0.8125rem }
}

/* A touch screen's buttons are too tall to lie on the sand without hiding a hagfish that's there. */
@media (pointer: coarse) and (max-width: 48rem) and (min-height: 30.01rem) {
  .controls { height: auto; padding-top: 0.25rem }
}

/* An upright tank on a phone that's been turned has too thin a strip of sand for these to lie on,
   so they shrink into the room at its sides. */
@media (max-height: 30rem) {
  .controls { padding-inline: 0.75rem }
}

@media (max-height: 30rem) and (min-width: 38.01rem) {
  .beside-tank { grid-template: ". choice again" auto "first view view" auto / 34% 1fr auto }
  .beside-tank .first { grid-column-end: first }
  .beside-tank .choice { justify-self: end }
  .beside-tank .group { gap: 0.25rem }
  .beside-tank .wide-only { display: none }
}
