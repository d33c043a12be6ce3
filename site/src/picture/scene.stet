// Paints one frame of the parade.
import browser
import ../rules/parade { Parade }
import ../rules/quad { Quad }
import ../rules/town { Town }
import ../rules/vector { Vector }
import ../rules/wagon { Wagon }
import ./brush { Brush }
import ./camera { Point }
import ./crowd
import ./figures { Sheet }
import ./flourishes
import ./scenery { Scenery, shadow_of }
import ./wagon_model

const grass = "#98a05a"
const shade = "rgb(62 38 84 / 0.26)"
const ghost_wash = "rgb(60 60 64 / 0.33)"
const ghost_edges = "#e4e4e8"

pub fn paint(
  brush: Brush,
  sheet: Sheet,
  scenery: Scenery,
  town: Town,
  parade: Parade,
  ghost: Wagon?,
) {
  (pen, camera) = (brush.pen, brush.camera)
  pen.line_cap = :round
  pen.line_join = :round
  pen.fill_style = grass
  pen.fill_rect(0, 0, camera.screen.width, camera.screen.height)
  for patch in scenery.ground {
    if camera.sees(patch.center, patch.radius) { brush.paint(patch) }
  }

  flourishes.paint_tracks(brush, parade)
  paint_shadows(brush, scenery.shadows, parade)
  for line in parade.ropes { crowd.paint_rope(brush, line) }

  paint_upright(brush, sheet, scenery, town, parade, ghost)
  flourishes.paint_splinters(brush, parade)
  paint_haze(brush)
  flourishes.paint_call_fronts(brush, parade)
}

// They're filled as one path, so that the places where they overlap are no darker.
fn paint_shadows(brush: Brush, shadows: [List<Vector>], parade: Parade) {
  cart = parade.wagon()
  spire = Quad.rectangle(cart.center, cart.forward, 2.6, 2.6)
  brush.pen.begin_path()
  brush.trace(cart.outline().corners.map(ground => Point { ground }))
  for outline in shadow_of(cart.outline(), 3.4) + shadow_of(spire, 12.0) {
    brush.trace(outline.map(ground => Point { ground }))
  }

  for outline in shadows {
    if brush.camera.sees(outline[0], 14.0) { brush.trace(outline.map(ground => Point { ground })) }
  }

  brush.pen.fill_style = shade
  brush.pen.fill()
}

// The numbers are positions in lists.
type Upright = model(Int) | person(Int) | wagon | ghost(Wagon)

// Whatever stands up is painted from the furthest to the nearest.
fn paint_upright(
  brush: Brush,
  sheet: Sheet,
  scenery: Scenery,
  town: Town,
  parade: Parade,
  ghost: Wagon?,
) {
  camera = brush.camera
  people = crowd.haulers(parade) + crowd.onlookers(parade, town, camera)
  var queue = List<(F64, Upright)>()
  wagon_distance = parade.wagon().center.distance_to(camera.foot)
  if ghost is some(cart) and camera.sees(cart.center, wagon_model.height) {
    queue.push((ghost_depth(cart.center.distance_to(camera.foot), wagon_distance), :ghost(cart)))
  }

  queue.push((wagon_distance, :wagon))
  for index, model in scenery.standing {
    if camera.sees(model.center, model.radius) {
      queue.push((model.center.distance_to(camera.foot), :model(index)))
    }
  }

  for index, person in people {
    if camera.sees(person.place, 2.0) {
      queue.push((person.place.distance_to(camera.foot), :person(index)))
    }
  }

  queue.sort_with((first, second) => first.0 > second.0)
  for (_, upright) in queue {
    match upright {
      :model(index) => brush.paint(scenery.standing[index])
      :wagon => paint_wagon(brush, parade)
      :ghost(cart) => paint_ghost(brush, cart)
      :person(index) => {
        person = people[index]
        sheet.stamp(brush.pen, person.figure, camera.project(Point { ground: person.place }))
      }
    }
  }
}

// A ghost goes by its tail, so that haulers who stand inside it don't hide its body and wheels. One
// that's level with the wagon, or further off, still goes behind it, or the two would flicker.
fn ghost_depth(distance: F64, wagon_distance: F64) -> F64 {
  tail = distance - wagon.length / 2.0 - 1.0
  if distance + 1.0 > wagon_distance { max(tail, wagon_distance + 0.01) } else { tail }
}

fn paint_wagon(brush: Brush, parade: Parade) {
  sway = flourishes.sway(parade)
  is_halting = parade.marshal.is_halting
  brush.paint(
    wagon_model.build(parade.wagon(), sway, parade.station, is_halting, brush.camera.foot)
  )
  flourishes.paint_ribbons(brush, parade)
}

// It's a line drawing in grays, since any color over the haulers could be taken for a call.
fn paint_ghost(brush: Brush, cart: Wagon) {
  brush.sketch(
    wagon_model.build(cart, Vector {}, 0.0, false, brush.camera.foot),
    ghost_wash,
    ghost_edges,
  )
}

// The distance fades into the evening light.
fn paint_haze(brush: Brush) {
  screen = brush.camera.screen
  haze = brush.pen.create_linear_gradient(0, 0, 0, screen.height * 0.25)
  haze.add_color_stop(0, "rgb(255 222 170 / 0.55)")
  haze.add_color_stop(1, "rgb(255 222 170 / 0)")
  brush.pen.fill_style = haze
  brush.pen.fill_rect(0, 0, screen.width, screen.height * 0.25)
}
