/*
 * Where the panels go over the picture, for each shape of window. A size that one panel's place
 * depends on is set here, and the panels' own sheets read it. Each `-place` is an inset.
 *
 * A `-room` is the height that a panel's text and buttons give it, and a gap. Those were measured,
 * so change one along with its panel. layout.tests checks that nothing overlaps on a phone.
 */

/* The header is at the top left and the map at the top right. The rest is along the bottom. */
main {
  --margin: clamp(0.5rem, 1.5vw, 1rem);
  --panel-gap: 0.4rem;
  --map-size: clamp(5rem, 22vmin, 10.5rem);
  --header-width: 15rem;
  --ropes-width: 18rem;
  --pad-button-width: 4.4rem;
  --pad-width: calc(3 * var(--pad-button-width) + 2 * var(--panel-gap));

  /* This clears a panel at the side: the widest margin, and half a rem. */
  --clearance: 1.5rem;

  /* Notices and advice keep as far from the right as from the left, and so are centered. */
  --beside-header: calc(var(--header-width) + var(--clearance));
  --beside-ropes: calc(var(--ropes-width) + var(--clearance) + 0.5rem);

  --notices-place: var(--margin) var(--beside-header) auto;
  --ropes-place: auto auto var(--margin) var(--margin);
  --advice-place: auto var(--beside-ropes) var(--margin);
  --replay-place: auto var(--margin) var(--margin) calc(var(--margin) + var(--ropes-width) + 0.6rem);
}

/* In a narrower window, the advice takes all that's left between the ropes and the pad. */
@media (max-width: 1000px) {
  main {
    --ropes-width: 16rem;
    --advice-place: auto calc(var(--pad-width) + var(--clearance)) var(--margin) calc(var(--ropes-width) + var(--clearance));
  }
}

/* A replay's bar has the bottom of the screen, so the advice goes under the notice "Replay". */
@media (min-width: 761px) {
  main.watching {
    --notice-room: 2.6rem;
    --advice-place: calc(var(--margin) + var(--notice-room)) var(--beside-header) auto;
  }
}

/* An upright phone stacks the pad or a replay's bar, the ropes and the advice, from the bottom up. */
@media (max-width: 760px) {
  main {
    --pad-height: 4.2rem;
    --ropes-room: 3.8rem;

    /* These two include the margin, which is about half a rem here. */
    --header-room: 5.7rem;
    --controls-room: calc(0.5rem + var(--pad-height) + var(--panel-gap));

    --notices-place: var(--header-room) var(--margin) auto;
    --ropes-place: auto var(--margin) var(--controls-room);
    --advice-place: auto var(--margin) calc(var(--controls-room) + var(--ropes-room));
    --replay-place: auto var(--margin) var(--margin);
  }

  main.watching { --controls-room: 7.3rem }
}

/*
 * On a phone on its side, the wagon and the street beside it take the lower half of the screen, to
 * 53% of its height each way from the middle. The buttons have the two corners that are left, and
 * everything else keeps to the upper half: the ropes under the header, and the advice under the map.
 */
@media (max-height: 480px) and (orientation: landscape) {
  main, main.watching {
    --gauge-width: 13.5rem;
    --header-room: 6rem;
    --corner-button-width: clamp(2.8rem, (50vw - 53dvh - var(--margin) - var(--panel-gap)) / 2, 4.8rem);
    --corner-button-height: 4rem;
    --top-middle: var(--margin) calc(2 * var(--margin) + var(--map-size)) auto calc(2 * var(--margin) + var(--gauge-width));

    --notices-place: var(--top-middle);
    --ropes-place: calc(var(--margin) + var(--header-room)) auto auto var(--margin);
    --advice-place: calc(var(--margin) + var(--map-size) + var(--panel-gap)) var(--margin) auto auto;
    --replay-place: var(--top-middle);
  }

  /* A replay's timeline has the top, so its notice goes over the buttons on the left. */
  main.watching {
    --notices-place: auto auto calc(var(--margin) + var(--corner-button-height) + var(--panel-gap)) var(--margin);
  }

  /* Two rows of two buttons in each corner, for the pad or a replay, which names the areas. */
  main .corners {
    position: fixed;
    inset: auto var(--margin) var(--margin);
    display: grid;
    grid-template-rows: 3.2rem var(--corner-button-height);
    grid-template-columns: repeat(2, var(--corner-button-width)) 1fr repeat(2, var(--corner-button-width));
    gap: var(--panel-gap);
    pointer-events: none;
  }

  main .corners > button { pointer-events: auto }
}
