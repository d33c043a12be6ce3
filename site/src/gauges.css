.panel {
  border: 1px solid var(--edge);
  border-radius: var(--radius);
  background: var(--panel);
  font-variant-numeric: tabular-nums;
}

header {
  position: fixed;
  top: var(--margin);
  left: var(--margin);
  display: grid;
  grid-template: "street buttons" minmax(2rem, auto) "figures figures" / 1fr auto;
  align-items: center;
  width: 15rem;
  padding: 0.4rem 0.5rem 0.6rem 0.9rem;
}

.buttons { display: flex; touch-action: none }
.buttons :global(button) { color: var(--cream) }
h1 { margin: 0; font-size: 1.2rem; color: var(--gold) }
dl { grid-area: figures; display: flex; justify-content: space-between; gap: 0.8rem; margin: 0 0.4rem 0 0 }
dt { font-size: 0.78rem; color: var(--faded) }
dd { margin: 0; font-size: 1.3rem; font-weight: 700; line-height: 1.1 }
dd.late { color: #ff9b85 }

.notices {
  position: fixed;
  inset: var(--margin) 16.5rem auto;
  display: grid;
  justify-items: center;
  gap: 0.4rem;
  pointer-events: none;
}

.notices p { margin: 0; padding: 0.3rem 0.9rem; font: 700 1.2rem var(--font-heading); text-align: center }
.notices .mode { border-radius: var(--radius); color: var(--ink); background: var(--gold) }

.notices .count { position: fixed; top: 55%; left: 50%; width: 4.5rem; padding: 0; translate: -50%; border-radius: 50%; font-size: 3rem; line-height: 4.5rem; color: var(--gold); background: var(--panel) }

.ropes {
  position: fixed;
  bottom: var(--margin);
  left: var(--margin);
  display: grid;
  gap: 0.3rem;
  width: 18rem;
  padding: 0.7rem 0.9rem 0.9rem;
}

.ropes p { display: flex; justify-content: space-between; margin: 0; font-size: 0.85rem; color: var(--faded) }
.ropes b { color: var(--cream) }
.strip + p { margin-top: 0.35rem }
.strip { display: flex; height: 0.8rem; overflow: hidden; border-radius: 0.4rem; background: var(--edge) }
.arms { background: #a5cf6b }
.arms.tiring { background: var(--gold) }
.arms.spent { background: #f4553a }

.advice {
  position: fixed;
  inset: auto 20rem var(--margin);
  display: grid;
  justify-content: center;
  pointer-events: none;
}

.advice p { margin: 0; padding: 0.6rem 1.2rem; font: 700 1.2rem var(--font-heading); text-align: center }
.advice .urgent { border-color: #ff9b85; background: #8f1f1a }

/* A replay's bar has the bottom of the screen. */
@media (min-width: 761px) {
  :global(.watching) .advice { inset: calc(var(--margin) + 2.6rem) 16.5rem auto }
}

@media (max-width: 1000px) {
  .ropes { width: 16rem }
  .advice { inset: auto 15.5rem var(--margin) 17.5rem }
  .advice p { padding: 0.4rem 0.8rem; font-size: 1rem }
}

@media (max-width: 760px), (max-height: 480px) {
  header { width: auto; min-width: 11.5rem; padding: 0.1rem 0.2rem 0.4rem 0.7rem }
  h1 { font-size: 1rem }
  dd { font-size: 1rem }
  .notices p { padding: 0.2rem 0.7rem; font-size: 1rem }
  .ropes { gap: 0.2rem 0.9rem; padding: 0.45rem 0.7rem 0.6rem }
  .ropes p { margin: 0; font-size: 0.72rem }
}

@media (max-width: 760px) {
  .notices { inset: 5.7rem var(--margin) auto; justify-items: start }
  .advice { inset: auto var(--margin) calc(var(--controls-top) + 3.8rem) }

  .ropes {
    right: var(--margin);
    bottom: var(--controls-top);
    grid-template: auto auto / 3fr 2fr;
    grid-auto-flow: column;
    width: auto;
  }
}

@media (max-height: 480px) and (orientation: landscape) {
  header, .ropes { width: var(--gauge-width) }
  .ropes { inset: calc(var(--margin) + 6rem) auto auto var(--margin); grid-template: none; grid-auto-flow: row }
  .notices { inset: var(--top-middle); justify-items: center }
  .notices .count { position: static; width: 3rem; translate: none; font-size: 2rem; line-height: 3rem }

  /* A replay's timeline has the top of the screen. */
  :global(.watching) .notices { inset: auto auto calc(var(--margin) + 4.4rem) var(--margin) }

  .advice, :global(.watching) .advice {
    inset: calc(var(--margin) + var(--map-size) + 0.4rem) var(--margin) auto auto;
    justify-content: end;
    width: var(--gauge-width);
  }

  .advice p { padding: 0.4rem 0.6rem; font-size: 1rem; line-height: 1.2 }
}
