// Models of the town's timber-framed houses.
import random { Rng }
import ../rules/quad { Quad }
import ../rules/vector { Vector }
import ./camera { Point }
import ./model { Color, Model, portion }

const plasters: List<Color> = [0xf6e7c8, 0xf2d9a6, 0xecc7a8, 0xe9e2cf, 0xd9dcc0, 0xf0cdb8]
const tiles: List<Color> = [0xb0603f, 0x9c5540, 0xbb7549, 0x6f6c78, 0xb8965a, 0x8f5545]
const pennants: List<Color> = [0xd8442e, 0xf2b632, 0xfff3d6, 0x3f8f6b]
const timber: Color = 0x6a4733
const glass: Color = 0x46506a

const roof_rise = 2.7

pub fn pick(colors: [Color], edit rng: Rng) -> Color { colors[rng.below(colors.size)] }

// The first edge of the outline is the front, and the ridge runs the same way.
pub fn house(outline: Quad, height: F64, is_on_route: Bool, edit rng: Rng) -> Model {
  var model = Model { center: outline.center(), radius: 14.0 }
  plaster = pick(plasters, edit rng)
  for index in 0..4 {
    edge = outline.edge(index)
    model.add_wall(edge, 0.0, height, plaster)
    if index % 2 == 1 { add_gable(edit model, edge, height, plaster) }
    if index % 2 == 0 or not is_on_route {
      add_frontage(edit model, edge, height, has_door: index == 0)
    }
  }

  if is_on_route { add_bunting(edit model, outline.edge(0), height - 0.5) }
  add_roof(edit model, outline, height, pick(tiles, edit rng))
  chimney = outline.center().mix(outline.corners[0].mix(outline.corners[3], 0.5), rng.float() - 0.5)
  stack = Quad.rectangle(chimney, outline.outward(0), 0.9, 0.8)
  model.add_solid(stack.corners, height + roof_rise - 0.3, height + roof_rise + 0.9, 0xb9a48e)
  model
}

fn add_gable(edit model: Model, edge: (Vector, Vector), height: F64, color: Color) {
  ridge = edge.0.mix(edge.1, 0.5)
  model.add_slope(edge, height - 0.05, (ridge, ridge), height + roof_rise, color)
}

// A wall is divided into bays by posts, and each bay has a window on each floor.
fn add_frontage(edit model: Model, edge: (Vector, Vector), height: F64, has_door: Bool) {
  count = (edge.0.distance_to(edge.1) / 2.4).to_int_clamped(1, 12)
  bays =
    List.filled_by(count, bay => portion(edge, F64(bay) / F64(count), F64(bay + 1) / F64(count)))
  for bay in bays {
    model.add_wall(portion(bay, 0.35, 0.73), height * 0.62, height * 0.84, glass)
    model.add_wall(portion(bay, 0.35, 0.73), height * 0.18, height * 0.4, glass, is_detail: true)
  }

  for bay in bays {
    model.add_wall(portion(bay, 0.0, 0.08), 0.0, height, timber, is_detail: true)
  }

  model.add_wall(edge, height * 0.5, height * 0.5 + 0.22, timber, is_detail: true)
  if has_door {
    model.add_wall(portion(bays[count / 2], 0.28, 0.8), 0.0, height * 0.42, timber)
  }
}

fn add_bunting(edit model: Model, edge: (Vector, Vector), height: F64) {
  count = edge.0.distance_to(edge.1).to_int_clamped(1, 30)
  for index in 0..count {
    share = (F64(index) + 0.5) / F64(count)
    sag = 4.0 * share * (1.0 - share)
    tip = edge.0.mix(edge.1, share)
    top = portion(edge, share - 0.42 / F64(count), share + 0.42 / F64(count))
    corners: List<Point> = [
      Point { ground: top.1, z: height - sag },
      Point { ground: top.0, z: height - sag },
      Point { ground: tip, z: height - sag - 1.1 },
    ]

    model.add_face(corners, pennants[index % pennants.size], is_detail: true)
  }
}

fn add_roof(edit model: Model, outline: Quad, height: F64, color: Color) {
  [a, b, c, d] = outline.corners
  ridge = (a.mix(d, 0.5), b.mix(c, 0.5))
  for (eave, top) in [((a, b), ridge), ((c, d), (ridge.1, ridge.0))] {
    left = (eave.0, top.0)
    right = (eave.1, top.1)
    add_course(edit model, left, right, -0.08, 1.0, height, color)

    // Darker courses of tiles break up the slope.
    darker = color - ((color >> 3) & 0x1f1f1f)
    for from in [-0.08, 0.2, 0.48, 0.76] {
      add_course(edit model, left, right, from, from + 0.06, height, darker)
    }
  }
}

// A band of a roof, between two shares of the way up the rafters at its ends.
fn add_course(
  edit model: Model,
  left: (Vector, Vector),
  right: (Vector, Vector),
  from: F64,
  to: F64,
  height: F64,
  color: Color,
) {
  (first, second) = (portion(left, from, to), portion(right, from, to))
  (low, high) = (height + roof_rise * from, height + roof_rise * to)
  model.add_slope((first.0, second.0), low, (first.1, second.1), high, color, is_detail: to < 1.0)
}
