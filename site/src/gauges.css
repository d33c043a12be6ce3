.panel {
  border: 1px solid var(--edge);
  border-radius: var(--radius);
  background: var(--panel);
  font-variant-numeric: tabular-nums;
}

header {
  position: fixed;
  top: var(--margin);
  left: var(--margin);
  display: grid;
  grid-template: "street buttons" minmax(2rem, auto) "figures figures" / 1fr auto;
  align-items: center;
  width: var(--header-width);
  padding: 0.4rem 0.5rem 0.6rem 0.9rem;
}

.buttons { display: flex; touch-action: none }
.buttons :global(button) { color: var(--cream) }
h1 { margin: 0; font-size: 1.2rem; color: var(--gold) }
dl { grid-area: figures; display: flex; justify-content: space-between; gap: 0.8rem; margin: 0 0.4rem 0 0 }
dt { font-size: 0.78rem; color: var(--faded) }
dd { margin: 0; font-size: 1.3rem; font-weight: 700; line-height: 1.1 }
dd.late { color: #ff9b85 }

.notices {
  position: fixed;
  inset: var(--notices-place);
  display: grid;
  justify-items: center;
  gap: 0.4rem;
  pointer-events: none;
}

.notices p { margin: 0; padding: 0.3rem 0.9rem; font: 700 1.2rem var(--font-heading); text-align: center }
.notices .mode { border-radius: var(--radius); color: var(--ink); background: var(--gold) }

.notices .count { position: fixed; top: 55%; left: 50%; width: 4.5rem; padding: 0; translate: -50%; border-radius: 50%; font-size: 3rem; line-height: 4.5rem; color: var(--gold); background: var(--panel) }

.ropes {
  position: fixed;
  inset: var(--ropes-place);
  display: grid;
  gap: 0.3rem;
  width: var(--ropes-width);
  padding: 0.7rem 0.9rem 0.9rem;
}

.ropes p { display: flex; justify-content: space-between; margin: 0; font-size: 0.85rem; color: var(--faded) }
.ropes b { color: var(--cream) }
.strip + p { margin-top: 0.35rem }
.strip { display: flex; height: 0.8rem; overflow: hidden; border-radius: 0.4rem; background: var(--edge) }
.arms { background: #a5cf6b }
.arms.tiring { background: var(--gold) }
.arms.spent { background: #f4553a }

.advice {
  position: fixed;
  inset: var(--advice-place);
  display: grid;
  justify-content: center;
  pointer-events: none;
}

.advice p { margin: 0; padding: 0.6rem 1.2rem; font: 700 1.2rem var(--font-heading); text-align: center }
.advice .urgent { border-color: #ff9b85; background: #8f1f1a }

@media (max-width: 1000px) {
  .advice p { padding: 0.4rem 0.8rem; font-size: 1rem }
}

@media (max-width: 760px), (max-height: 480px) {
  header { width: auto; min-width: 11.5rem; padding: 0.1rem 0.2rem 0.4rem 0.7rem }
  h1 { font-size: 1rem }
  dd { font-size: 1rem }
  .notices p { padding: 0.2rem 0.7rem; font-size: 1rem }
  .ropes { gap: 0.2rem 0.9rem; padding: 0.45rem 0.7rem 0.6rem }
  .ropes p { margin: 0; font-size: 0.72rem }
}

@media (max-width: 760px) {
  .notices { justify-items: start }
  .ropes { grid-template: auto auto / 3fr 2fr; grid-auto-flow: column; width: auto }
}

@media (max-height: 480px) and (orientation: landscape) {
  header, .ropes, .advice { width: var(--gauge-width) }
  .ropes { grid-template: none; grid-auto-flow: row }
  .notices { justify-items: center }
  .notices .count { position: static; width: 3rem; translate: none; font-size: 2rem; line-height: 3rem }
  .advice { justify-content: end }
  .advice p { padding: 0.4rem 0.6rem; font-size: 1rem; line-height: 1.2 }
}
