/* These go below the picture, where they can't hide the hagfish. They're as tall in a replay as in
   the live tank, so that the picture is the same size in both. */
.controls {
  position: relative;
  display: grid;
  grid-template: "first choice again view" / auto minmax(0, 1fr) auto auto;
  gap: 0.25rem 1rem;
  padding: 0.25rem 1.75rem 0;
  pointer-events: none;
}

/* In a window this large, the sand is deep enough for them to lie on. That won't do on a touch
   screen, where a tap that's just beside a button presses it. */
@media (min-width: 48.01rem) and (min-height: 46rem) and (not (any-pointer: coarse)),
  (min-width: 62.01rem) and (min-height: 35rem) and (not (any-pointer: coarse)) {
  .controls { margin-top: -2.5rem }
}

.group {
  display: flex;
  align-items: center;
  gap: 0.4rem;
  color: var(--pale);
  white-space: nowrap;
  pointer-events: auto;
}

.group > span { margin-right: 0.2rem }
.first { grid-area: first; justify-self: start }
.replaying .first { grid-column-end: choice; justify-self: stretch }
.choice { grid-area: choice; justify-self: start }

/* Watch again is at the end that's anchored, so it doesn't move when Carry on from here appears. */
.again { grid-area: again; justify-self: end }
.view { grid-area: view; justify-self: end }

/* Where there's too little room, a button that has an icon goes without its words. */
@media (max-width: 78rem), (pointer: coarse) and (max-width: 88rem) {
  .first :global(.words) { display: none }
}

@media (max-width: 71rem), (pointer: coarse) and (max-width: 79rem) {
  .controls { column-gap: 0.5rem }
  .controls :global(.words) { display: none }
  .controls :global(button) { padding-inline: 0.6rem }

  /* Its words go on two lines. */
  .controls .carry-on { padding: 0 0.45rem; font-size: 0.75rem; line-height: 1.05; white-space: pre }
}

@media (max-width: 52rem) {
  .controls { padding-inline: 0.75rem }
  .group { gap: 0.25rem }
}

/* This is too narrow for one row with all of its words, and too wide to need two. */
@media (min-width: 38.01rem) and (max-width: 45rem) {
  .controls { column-gap: 0.25rem }
  #watch-again span { display: none }
}

@media (max-width: 38rem) {
  .controls {
    grid-template: "first first choice" auto "again view view" auto / auto 1fr auto;
    column-gap: 0.25rem;
  }

  .again { flex-direction: row-reverse; justify-self: start }
  #watch-again { font-size: 0.875rem }
}

@media (max-width: 24rem) {
  .controls :global(button) { padding-inline: 0.45rem }
  #watch-again :global(svg) { display: none }
}

@media (max-width: 22rem) {
  .group { gap: 0.15rem }
  .controls :global(button) { padding-inline: 0.3rem; font-size: 0.8125rem }
}

@media (max-height: 30rem) {
  .controls { padding-inline: 0.75rem }
}
