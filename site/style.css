@import "stet/look";
@import "./layout.css";

@palette { color: #f5bd3a; gray: warm }

:root {
  --ink: #24141c;
  --panel: rgb(40 22 31 / 0.93);
  --edge: rgb(255 230 190 / 0.22);
  --cream: #fff3d6;
  --faded: #d9c3ae;
  --gold: #f5bd3a;
  --radius: 0.7rem;
  --font-size: 16px;
  --font-heading: "Iowan Old Style", "Palatino Linotype", Palatino, Georgia, serif;
}

body { overflow: hidden; background: var(--ink) }
main { color: var(--cream); outline: none }
main.watching::after { content: ""; position: fixed; inset: 0; border: 4px solid var(--gold); pointer-events: none }
canvas { position: fixed; inset: 0; width: 100%; height: 100% }

dialog { color: var(--cream); background: #2d1a24; border: 1px solid var(--edge) }
dialog h2 { font: 700 1.6rem var(--font-heading); color: var(--gold) }
dialog.pause { width: 21rem; text-align: center }
dialog.pause .stack { --gap: 0.6rem; margin-top: 1rem }
dialog.pause button { width: 100% }
dialog.pause label { display: flex; justify-content: center; min-height: 2.25rem; align-items: center }
