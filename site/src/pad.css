.pad {
  position: fixed;
  right: var(--margin);
  bottom: var(--margin);
  display: grid;
  grid-template: "trumpet pull ." 4rem "left ease right" 4rem;
  grid-template-columns: repeat(3, var(--pad-button-width));
  gap: var(--panel-gap);
  touch-action: none;
  user-select: none;
  -webkit-user-select: none;
}

.call-pull { grid-area: pull }
.call-left { grid-area: left }
.call-ease { grid-area: ease }
.call-right { grid-area: right }
.trumpet { grid-area: trumpet; color: var(--gold) }
.trumpet span { font-size: 0.8rem }
.trumpet.spent { color: var(--edge) }
.trumpet.spent span { color: var(--faded) }

button {
  display: grid;
  place-content: center;
  justify-items: center;
  gap: 0.1rem;
  border: 2px solid currentColor;
  border-radius: var(--radius);
  font-weight: 700;
  background: var(--panel);
}

button > :global(*) { pointer-events: none }
button :global(svg) { width: 1.4rem; height: 1.4rem }
button span { color: var(--cream) }
button[aria-pressed="true"], .trumpet:active { background: currentColor }
button[aria-pressed="true"] :global(*), .trumpet:active :global(*) { color: var(--ink) }

/* On a phone, one thumb has the sides and the other has the effort. Either reaches the trumpet. */
@media (max-width: 760px) {
  .pad {
    left: var(--margin);
    grid-template: "left right trumpet ease pull" var(--pad-height) / 1fr 1fr 1.1fr 1fr 1fr;
  }
}

@media (max-height: 480px) and (orientation: landscape) {
  .pad { grid-template-areas: ". . . trumpet trumpet" "left right . ease pull" }
  button { font-size: 0.9rem }
}
