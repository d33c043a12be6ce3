.replay {
  position: fixed;
  inset: var(--replay-place);
  display: grid;
  gap: 0.2rem;
  padding: 0.3rem 0.6rem 0.5rem;
  border: 1px solid var(--edge);
  border-radius: var(--radius);
  background: var(--panel);
}

.row { --gap: 0.4rem; flex-wrap: nowrap }
.row small { overflow: hidden; white-space: nowrap; color: var(--faded) }
button { flex: none }
button:not(.primary) { border: 1px solid var(--edge); color: var(--cream); background: none }
button[aria-pressed="true"] { color: var(--ink); background: var(--cream) }

/* The thumb's middle stops half its width short of each end, and so do the calls and the marks. */
.timeline { --thumb: 6px; position: relative; height: 2.75rem }
.calls, .marks { position: absolute; inset: 0 calc(var(--thumb) / 2) }
.timeline span { position: absolute }
.calls span { top: 0.9rem; height: 0.95rem; min-width: 1px }
.marks span { width: 0.65rem; height: 0.65rem; translate: -50%; border: 1px solid var(--cream) }
.scrape { top: 0.15rem; border-radius: 50%; background: #d8321c }
.halt { bottom: 0.15rem; background: #23283a }

input { position: absolute; inset: 0; width: 100%; height: 100%; margin: 0; appearance: none; background: none; cursor: pointer; touch-action: none }
input::-webkit-slider-runnable-track { height: 100%; background: none }
input::-moz-range-track { background: none }
input::-webkit-slider-thumb { appearance: none; width: var(--thumb); height: 2.75rem; margin: 0; border: 1px solid var(--ink); border-radius: 3px; background: var(--gold) }
input::-moz-range-thumb { box-sizing: border-box; width: var(--thumb); height: 2.75rem; border: 1px solid var(--ink); border-radius: 3px; background: var(--gold) }

@media (max-width: 1000px) {
  .row small { display: none }
}

@media (max-width: 760px) {
  button:not(.icon) { padding-inline: 0.55rem }
}

/* The timeline goes along the top, and the buttons go where the calls' buttons are. */
@media (max-height: 480px) and (orientation: landscape) {
  .replay { padding-block: 0 }
  .row { grid-template-areas: ". . . take take" "play speed . leave leave" }
  .row small { display: none }
  .row button { width: 100%; height: 100%; margin: 0; padding: 0; white-space: normal }
  .row button:not(.primary, [aria-pressed="true"]) { background: var(--panel) }
  .play { grid-area: play }
  .speed { grid-area: speed }
  .take { grid-area: take }
  .leave { grid-area: leave }
}
