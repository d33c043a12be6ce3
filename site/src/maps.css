polyline { fill: none; stroke-linecap: round; stroke-linejoin: round }
text { text-anchor: middle; dominant-baseline: central }
.scrape { fill: #d8321c }

.route-map {
  position: fixed;
  top: var(--margin);
  right: var(--margin);
  width: var(--map-size);
  border: 1px solid var(--edge);
  border-radius: var(--radius);
  background: var(--panel);
}

.route { stroke: #6d5560; stroke-width: 18 }
.haulers { stroke: var(--cream); stroke-width: 7 }
.goal { fill: none; stroke: var(--gold); stroke-width: 4 }
.rival { fill: rgb(245 189 58 / 0.3); stroke: var(--cream); stroke-width: 2 }
.wagon { fill: var(--gold); stroke: var(--ink); stroke-width: 2 }

.scrape-map { display: block; width: 100%; background: #ecdcb4 }
.paving { stroke: #fdf6e2; stroke-width: 28; stroke-linecap: butt }
.block { fill: #d3b184; stroke: #8a6a48; stroke-width: 0.4 }
.block.prop { fill: #7d9a6a }
.track { stroke: #1f7a74; stroke-width: 1.8 }
.scrape-map .scrape { stroke: #fdf6e2; stroke-width: 0.4 }
.halt { fill: #23283a; stroke: #fdf6e2; stroke-width: 0.6 }
.leader { stroke: #8f1f1a; stroke-width: 0.6 }
.sign { font: italic 700 8px var(--font-heading); fill: #5d422c }
.pin { cursor: pointer; outline: none }
.pin circle { fill: #b8241a }
.pin:is(:hover, :focus-visible) circle { stroke: var(--ink); stroke-width: 1.6 }
.pin text { font: 700 7.5px var(--font-sans); fill: white }
