/* The window's width gives the controls one of three layouts:

     Words      over 71rem, or 79rem on a touch screen   one row, with words beside the icons
     Icons      less than that, but over 38rem           one row, with the icons alone
     Two rows   38rem or less                            two rows, with the icons alone

   A touch screen's buttons are larger, which is why it needs more width. The plain rules come
   first, and are those of a small window. Each query changes some of them, and no query overrides
   another, so their order doesn't matter. */

/* These go below the picture, where they can't hide the hagfish. They're as tall in a replay as in
   the live tank, so that the picture is the same size in both. */
.controls {
  --button-padding: 0.6rem;
  position: relative;
  display: grid;
  grid-template: "first choice again view" / auto minmax(0, 1fr) auto auto;
  gap: 0.25rem 0.5rem;
  padding: 0.25rem 0.75rem 0;
  pointer-events: none;
}

.group {
  display: flex;
  align-items: center;
  gap: 0.25rem;
  color: var(--pale);
  white-space: nowrap;
  pointer-events: auto;
}

.group > span { margin-right: 0.2rem }
.first { grid-area: first; justify-self: start }
.replaying .first { grid-column-end: choice; justify-self: stretch }
.choice { grid-area: choice; justify-self: start }

/* Watch again is at the end that's anchored, so it doesn't move when Carry on from here appears. */
.again { grid-area: again; justify-self: end }
.view { grid-area: view; justify-self: end }

/* Words. */
@media (width > 79rem), (width > 71rem) and (not (pointer: coarse)) {
  .controls { column-gap: 1rem }

  /* At the narrow end, Previous and Next give up their words to leave the slider room. */
  @media (width <= 78rem), (width <= 88rem) and (pointer: coarse) {
    .first :global(.words) { display: none }
  }
}

/* Icons and Two rows both make the buttons narrow, and put Carry on from here on two lines. */
@media (width <= 71rem), (width <= 79rem) and (pointer: coarse) {
  .controls :global(.words) { display: none }
  .controls :global(button) { padding-inline: var(--button-padding) }
  .controls .carry-on { padding: 0 0.45rem; font-size: 0.75rem; line-height: 1.05; white-space: pre }
}

/* At the narrow end of Icons, one row fits only if Watch again gives up its words too. */
@media (38.01rem <= width <= 45rem) {
  .controls { column-gap: 0.25rem }
  #watch-again span { display: none }
}

/* Two rows. Watch again is now anchored at the left, so its group runs the other way. */
@media (width <= 38rem) {
  .controls {
    grid-template: "first first choice" auto "again view view" auto / auto 1fr auto;
    column-gap: 0.25rem;
  }

  .again { flex-direction: row-reverse; justify-self: start }
  #watch-again { font-size: 0.875rem }

  /* A small phone has no room for as much padding, or for Watch again's icon. */
  @media (22rem < width <= 24rem) {
    .controls { --button-padding: 0.45rem }
    #watch-again :global(svg) { display: none }
  }

  /* The very smallest phones need smaller gaps as well, and smaller letters on any button that has
     no size of its own. */
  @media (width <= 22rem) {
    .controls { --button-padding: 0.3rem }
    #watch-again :global(svg) { display: none }
    .controls :global(button) { font-size: 0.8125rem }
    .group { gap: 0.15rem }
  }
}

/* In Words, and at the wide end of Icons, there's room to space the buttons out. */
@media (width > 52rem) {
  .group { gap: 0.4rem }

  /* They line up with the title and the placard, whose margins are narrow in a shorter window. */
  @media (height > 30rem) {
    .controls { padding-inline: 1.75rem }
  }
}

/* In a large window, they move up onto the sand. That won't do on a touch screen, where a tap that's
   just beside a button presses it.

   They then cover the picture's lowest 36 pixels, and the sand has to be that deep. It's 56 of the
   tank's units (`sand_height` in tank.stet), so a unit has to be 0.65 pixels or more. By
   `Tank.shaped`, that takes a picture at least 403 pixels tall, with an area of 389,000. The picture
   is the window less the placard, which is 12.5rem tall up to a width of 62rem and 8.5rem beyond it
   (placard.css). So the smallest pictures here are 768 by 536 and 992 by 424, with sand 37 pixels
   deep. */
@media (width >= 48.01rem) and (height >= 46rem) and (not (any-pointer: coarse)),
  (width >= 62.01rem) and (height >= 35rem) and (not (any-pointer: coarse)) {
  .controls { margin-top: -2.5rem }
}
