// Paints one frame of the parade.
import browser
import ../rules/vector { Vector }
import ./brush { Brush }
import ./camera { Point }
import ./scenery { Scenery }

const grass = "#98a05a"
const shade = "rgb(62 38 84 / 0.26)"

pub fn paint(brush: Brush, scenery: Scenery) {
  (pen, camera) = (brush.pen, brush.camera)
  pen.fill_style = grass
  pen.fill_rect(0, 0, camera.screen.width, camera.screen.height)
  for patch in scenery.ground {
    if camera.sees(patch.center, patch.radius) { brush.paint(patch) }
  }

  paint_shadows(brush, scenery.shadows)
  var standing = scenery.standing.filter(model => camera.sees(model.center, model.radius))
  standing.sort_by(model => -model.center.distance_to(camera.foot))
  for model in standing { brush.paint(model) }
}

// They're filled as one path, so that the places where they overlap are no darker.
fn paint_shadows(brush: Brush, shadows: [List<Vector>]) {
  brush.pen.begin_path()
  for outline in shadows {
    if brush.camera.sees(outline[0], 14.0) { brush.trace(outline.map(ground => Point { ground })) }
  }

  brush.pen.fill_style = shade
  brush.pen.fill()
}
