.results {
  --padding: 1.25rem;
  position: fixed;
  inset: 0;
  display: flex;
  align-items: safe center;
  justify-content: center;
  gap: clamp(1rem, 3vw, 2.5rem);
  padding: var(--padding);
  overflow-y: auto;
  scrollbar-color: var(--gold) transparent;
  background: rgb(36 20 28 / 0.86);
  backdrop-filter: blur(10px);
}

figure { flex: 0 0 min(100dvh - 6rem, 48vw); margin: 0; overflow: hidden; border-radius: var(--radius); background: #fdf6e2 }
figcaption { display: flex; flex-wrap: wrap; justify-content: center; gap: 0 1.2rem; margin: 0; padding: 0.5rem; font-size: 0.85rem; color: #5d422c }
figcaption span::before { content: ""; display: inline-block; width: 0.7rem; height: 0.7rem; margin-right: 0.4rem; vertical-align: middle }
figcaption .track::before { width: 1.2rem; height: 0.2rem; background: #1f7a74 }
figcaption .scrape::before { border-radius: 50%; background: #d8321c }
figcaption .halt::before { background: #23283a }

.account { flex: 0 1 31rem; display: grid; gap: 1.1rem; min-width: 0 }
h1 { margin: 0; font-size: clamp(1.8rem, 4vw, 3rem); color: var(--gold) }
hgroup p { margin: 0.2rem 0 0; font-size: 1.05rem; color: var(--cream) }
hgroup .caveat { font-weight: 700; color: var(--gold) }

.ribbons { display: grid; grid-template-columns: repeat(3, 1fr); gap: 0.6rem; margin: 0; padding: 0 }

.ribbons li {
  display: grid;
  align-content: start;
  justify-items: center;
  gap: 0.15rem;
  margin: 0;
  padding: 0.7rem 0.3rem;
  border: 1px dashed var(--edge);
  border-radius: var(--radius);
  text-align: center;
}

.ribbons :global(svg) { width: 2.2rem; height: 2.2rem; opacity: 0.3 }
.ribbons small { font-size: 0.8rem; color: var(--faded) }
.ribbons .won { border: 1px solid var(--gold); background: rgb(245 189 58 / 0.14) }
.ribbons .won :global(svg) { color: var(--gold); opacity: 1 }

.listing { --row-background: #2d1a24; margin: 0; padding: 0; border-radius: var(--radius); font-size: 0.9rem; background: var(--row-background) }
.listing :global(table) { min-width: 0 !important }
.listing :global(:is(th, td)) { height: 2rem; padding: 0.2rem 0.5rem }
.listing :global(th button) { margin: 0; padding: 0; gap: 0 }
.listing button { text-align: start; white-space: normal; scroll-margin-bottom: 7rem }
.scrapes b { color: var(--gold) }
.scrapes p { display: flex; flex-wrap: wrap; justify-content: space-between; column-gap: 1rem; margin: 0 0 0.3rem; font-size: 0.85rem; color: var(--faded) }
.long .listing { max-height: 15.2rem; overflow-y: scroll }

/* The buttons stay in view, so that giving one the focus doesn't scroll the map away. */
footer { --gap: 0.35rem; position: sticky; bottom: calc(-1 * var(--padding)); z-index: 3; padding: 0.5rem; border-radius: var(--radius); background: var(--ink); box-shadow: 0 -0.6rem 0.8rem rgb(0 0 0 / 0.5) }
footer button { flex: auto; padding-inline: 0.5rem; font-size: 0.85rem }
footer button:not(.primary) { border: 1px solid var(--edge); color: var(--cream); background: none }

@media (max-width: 760px) and (orientation: portrait) {
  .results { --padding: 0.75rem; flex-direction: column; align-items: stretch; justify-content: start }
  figure, .account { flex: none }
}
