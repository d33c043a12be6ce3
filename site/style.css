@import "stet/look";

@palette { color: #f5bd3a; gray: warm }

:root {
  --ink: #24141c;
  --panel: rgb(40 22 31 / 0.93);
  --edge: rgb(255 230 190 / 0.22);
  --cream: #fff3d6;
  --faded: #d9c3ae;
  --gold: #f5bd3a;
  --margin: clamp(0.5rem, 1.5vw, 1rem);
  --map-size: clamp(5rem, 22vmin, 10.5rem);
  --radius: 0.7rem;
  --font-size: 16px;
  --font-heading: "Iowan Old Style", "Palatino Linotype", Palatino, Georgia, serif;
}

body { overflow: hidden; background: var(--ink) }
main { --controls-top: 5.1rem; color: var(--cream); outline: none }
main.watching { --controls-top: 7.3rem }
main.watching::after { content: ""; position: fixed; inset: 0; border: 4px solid var(--gold); pointer-events: none }
canvas { position: fixed; inset: 0; width: 100%; height: 100% }

dialog { color: var(--cream); background: #2d1a24; border: 1px solid var(--edge) }
dialog h2 { font: 700 1.6rem var(--font-heading); color: var(--gold) }
dialog.pause { width: 21rem; text-align: center }
dialog.pause .stack { --gap: 0.6rem; margin-top: 1rem }
dialog.pause button { width: 100% }
dialog.pause label { display: flex; justify-content: center; min-height: 2.25rem; align-items: center }

/*
 * On a phone on its side, the wagon and the street beside it take the lower half of the screen, to
 * 53% of its height each way from the middle. The buttons have the two corners that are left, and
 * everything else keeps to the upper half.
 */
@media (max-height: 480px) and (orientation: landscape) {
  main {
    --button: clamp(2.8rem, (50vw - 53dvh - var(--margin) - 0.4rem) / 2, 4.8rem);
    --corner-columns: var(--button) var(--button) 1fr var(--button) var(--button);
    --gauge-width: 13.5rem;
    --top-middle: var(--margin) calc(2 * var(--margin) + var(--map-size)) auto calc(2 * var(--margin) + var(--gauge-width));
  }
}
