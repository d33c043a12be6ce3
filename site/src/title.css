.title {
  position: fixed;
  inset: 0 auto 0 0;
  width: min(29rem, 100%); /* This is `title_panel_width` in picture/camera.stet too. */
  display: flex;
  flex-direction: column;
  justify-content: safe center;
  gap: 0.8rem;
  padding: 0.8rem 2.25rem;
  overflow-y: auto;
  background: var(--panel);
  border-right: 3px solid var(--gold);
}

h1 { margin: 0; font-size: 3.3rem; line-height: 1; color: var(--gold) }
h1 small { display: block; font-size: 1em; color: var(--cream) }
p { margin: 0; line-height: 1.5 }
.aside { font-size: 0.9rem; color: var(--faded) }
.aside b { color: var(--gold) }

dl { display: grid; gap: 0.4rem; margin: 0 }
dl > div { display: flex; align-items: center }
dt { display: flex; align-items: center; gap: 0.6rem; flex: 0 0 5.8rem; font-weight: 700; color: var(--cream) }
dd { margin: 0; color: var(--faded) }

kbd {
  display: grid;
  place-items: center;
  width: 1.7rem;
  height: 1.7rem;
  padding: 0;
  border: 0;
  border-radius: 0.4rem;
  font-size: 1rem;
  color: var(--ink);
}

nav { display: grid; gap: 0.55rem }

button {
  display: grid;
  grid-template-columns: 1fr auto;
  gap: 0.1rem 0.5rem;
  padding: 0.65rem 1rem;
  border: 1px solid var(--edge);
  border-radius: var(--radius);
  text-align: start;
  background: rgb(255 240 210 / 0.07);
}

button:hover, button:focus-visible { border-color: var(--gold); background: rgb(245 189 58 / 0.16) }
button strong { font: 700 1.25rem var(--font-heading); color: var(--gold) }
button small { grid-column: 1 / -1; font-size: 0.9rem; color: var(--faded) }

.ribbons { display: flex; align-items: center }
.ribbon { display: grid; color: var(--edge) }
.ribbon.won { color: var(--gold) }
.ribbon :global(svg) { width: 1.3rem; height: 1.3rem }

.legend { display: flex; justify-content: space-between; margin: -0.4rem 0; padding: 0; font-size: 0.82rem; color: var(--faded) }
.legend li { display: flex; align-items: center; gap: 0.2rem; margin: 0 }

@media (max-width: 760px), (max-height: 680px) {
  .title { gap: 0.55rem; padding: 0.8rem 1rem }
  h1 { font-size: 1.6rem }
  h1 small { display: inline }
  p, dl, .aside, button small { font-size: 0.82rem; line-height: 1.35 }
  dl, nav { gap: 0.3rem }
  .legend { margin: 0 }
  kbd { width: 1.4rem; height: 1.4rem }
  button { padding: 0.4rem 0.8rem }
  button strong { font-size: 1.05rem }
}

@media (max-width: 760px) and (orientation: portrait) {
  .title { inset: auto 0 0; width: auto; max-height: 70%; border-top: 3px solid var(--gold); border-right: 0 }
}

/* A phone on its side has room for the names of the calls, but not for what they do. */
@media (max-height: 480px) {
  .title { gap: 0.4rem; padding-block: 0.5rem }
  dl { grid-auto-flow: column }
  dd { display: none }
}
