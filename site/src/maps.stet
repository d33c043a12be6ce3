// Maps of the route, with north at the top. Their units are meters.
import ./game
import ./rules/pins { dot_radius, halt_size, pin_radius }
import ./rules/report { ListedScrape, Report }
import ./rules/street { stretches }
import ./rules/town { Town }
import ./rules/vector { Vector }

fn points_of(places: [Vector]) -> Text {
  places.map(place => "{place.x.to_fixed(1)},{place.y.to_fixed(1)}").join(" ")
}

fn corners_of(town: Town) -> List<Vector> {
  [Vector {}] + stretches(town.legs).map(stretch => stretch.end)
}

// A square that holds all the places, with a margin.
fn frame_round(places: [Vector], margin: F64) -> Text {
  (xs, ys) = (places.map(place => place.x), places.map(place => place.y))
  low = Vector { x: xs.min() else 0.0, y: ys.min() else 0.0 }
  high = Vector { x: xs.max() else 0.0, y: ys.max() else 0.0 }
  middle = low.mix(high, 0.5)
  size = max(high.x - low.x, high.y - low.y) + 2.0 * margin
  "{middle.x - size / 2.0} {middle.y - size / 2.0} {size} {size}"
}

// The small map in a corner of the screen.
pub view RouteMap() {
  live corners = corners_of(game.town)
  live cart = game.current.wagon()
  live line = game.current.ropes[1].knots.map(knot => knot.point)

  <svg
    class="route-map"
    viewBox={frame_round(@corners, 26.0)}
    role="img"
    aria-label="Where you are"
  >
    <polyline class="route" points={points_of(@corners)}/>
    <circle
      class="goal"
      cx={@corners[@corners.size - 1].x}
      cy={@corners[@corners.size - 1].y}
      r="11"
    />
    <polyline class="haulers" points={points_of(@line)}/>
    for index, scrape in game.current.scrapes.all key index {
      <circle class="scrape" cx={scrape.start.x} cy={scrape.start.y} r="4"/>
    }
    if game.ghost_wagon is some(rival) {
      <circle class="rival" cx={rival.center.x} cy={rival.center.y} r="11"/>
    }
    <circle class="wagon" cx={@cart.center.x} cy={@cart.center.y} r="9"/>
  </svg>
}

// The map at the end, which has the wagon's track and every scrape.
pub view ScrapeMap(town: Town, report: Report) {
  live corners = corners_of(town)
  live frame = frame_round(@corners + report.scrapes.map(scrape => scrape.pin), 36.0)

  <svg
    class="scrape-map"
    viewBox={@frame}
    role="group"
    aria-label="A map with {report.scrapes.size.with_noun("scrape", "scrapes")}"
  >
    <polyline class="paving" points={points_of(@corners)}/>
    for index, block in town.blocks key index {
      <polygon
        class="block"
        class.prop={block.prop is not none}
        points={points_of(block.outline.corners)}
      />
    }
    <Sign place={town.street.point_at(10.0, 0.0)} words="Start"/>
    <Sign place={town.street.point_at(town.street.finish + 22.0, 0.0)} words="Home"/>
    <polyline class="track" points={points_of(report.trail)}/>
    for index, halt in report.halts key index {
      <rect
        class="halt"
        x={halt.x - halt_size / 2.0}
        y={halt.y - halt_size / 2.0}
        width={halt_size}
        height={halt_size}
      />
    }
    for scrape in report.scrapes {
      <polyline class="leader" points={points_of([scrape.place, scrape.pin])}/>
    }
    for scrape in report.scrapes {
      <circle class="scrape" cx={scrape.place.x} cy={scrape.place.y} r={dot_radius}/>
    }
    for scrape in report.scrapes { <Pin scrape={scrape}/> }
  </svg>
}

view Sign(place: Vector, words: Str) {
  <text class="sign" x={place.x} y={place.y}>{words}</text>
}

view Pin(scrape: ListedScrape) {
  <g
    class="pin"
    role="button"
    tabindex="0"
    aria-label="Watch scrape {scrape.number}"
    on.click={game.watch_scrape(scrape.number)}
    on.keydown.enter.prevent={game.watch_scrape(scrape.number)}
    on.keydown.space.prevent={game.watch_scrape(scrape.number)}
  >
    <circle cx={scrape.pin.x} cy={scrape.pin.y} r={pin_radius}/>
    <text x={scrape.pin.x} y={scrape.pin.y}>{scrape.number}</text>
  </g>
}
