// Models of the smaller things round the town.
import random { Rng }
import ../rules/quad { Quad }
import ../rules/routes { Prop }
import ../rules/vector { Vector }
import ./houses { pick }
import ./model { Color, Model, portion, ring, scaled, shadow_per_meter }

const wood: Color = 0x8a6240
const awnings: List<Color> = [0xc9432f, 0x3f8f6b, 0xe09a2a, 0x4a72a8]
const produce: List<Color> = [0xf08a24, 0xd23c2c, 0xf2c94c, 0x8fb04a]
const leaves: List<Color> = [0xd98a2b, 0xc2562c, 0xe3b23c, 0x8c9a3e, 0x6f8a42]

pub fn prop(kind: Prop, outline: Quad, edit rng: Rng) -> Model {
  var model = Model { center: outline.center(), radius: 12.0 }
  match kind {
    :stall => add_stall(edit model, outline, edit rng)
    :cart => add_cart(edit model, outline)
    :gate_tower => add_gate_tower(edit model, outline)
  }

  model
}

fn add_stall(edit model: Model, outline: Quad, edit rng: Rng) {
  [a, b, c, d] = outline.corners
  model.add_solid(outline.corners, 0.0, 1.0, wood)
  for index in 0..16 {
    row = (a.mix(d, 0.09 + 0.16 * F64(index % 2)), b.mix(c, 0.09 + 0.16 * F64(index % 2)))
    model.add_ball(row.0.mix(row.1, (F64(index) + 1.0) / 17.0), 1.3, 0.38, pick(produce, edit rng))
  }

  color = pick(awnings, edit rng)
  for stripe in 0..9 {
    (from, to) = (F64(stripe) / 9.0, F64(stripe + 1) / 9.0)
    front = portion((a.mix(d, 0.25), b.mix(c, 0.25)), from, to)
    paint = if stripe % 2 == 0 { color } else { 0xfff3d6 }
    model.add_wall(front, 2.1, 2.5, paint)
    model.add_slope(front, 2.5, portion((d, c), from, to), 3.4, paint)
  }
}

fn add_cart(edit model: Model, outline: Quad) {
  model.add_solid(scaled(outline.corners, 0.8), 0.0, 0.7, 0x3d2c22)
  model.add_solid(outline.corners, 0.7, 1.5, wood)
  model.add_flat(scaled(outline.corners, 0.86), 1.5, 0x5d422c)
  for place in scaled(outline.corners, 0.42) + [outline.center()] {
    model.add_ball(place, 1.8, 0.8, 0xe8dcc0, light: 0.5)
    model.add_ball(place, 2.0, 0.62, 0xf8f0dc)
  }
}

fn add_gate_tower(edit model: Model, outline: Quad) {
  model.add_solid(outline.corners, 0.0, 9.0, 0xb7ad9c)
  for index in 0..4 {
    model.add_wall(portion(outline.edge(index), 0.3, 0.7), 3.5, 8.0, 0xc9432f)
    model.add_wall(portion(outline.edge(index), 0.43, 0.57), 5.2, 6.6, 0xf2b632)
  }

  model.add_solid(scaled(outline.corners, 1.15), 9.0, 13.0, 0x5f6478, taper: 0.0)
}

pub fn tree(center: Vector, radius: F64, edit rng: Rng) -> Model {
  var model = Model { center, radius: 10.0 }
  color = pick(leaves, edit rng)
  model.add_solid(ring(center, 0.35, 4), 0.0, 3.0, 0x5d422c)
  model.add_ball(center, radius + 1.6, radius, color, light: 0.25)
  for place in ring(center - shadow_per_meter * 0.6, radius * 0.42, 3) {
    model.add_ball(
      place,
      radius * 1.2 + 1.8 + rng.float(),
      radius * 0.55,
      color,
      light: 0.55 + rng.float() * 0.45,
    )
  }

  model
}

pub fn haystack(center: Vector) -> Model {
  var model = Model { center, radius: 6.0 }
  model.add_solid(ring(center, 1.7, 8), 0.0, 1.6, 0xd9ae52, taper: 0.95)
  model.add_solid(ring(center, 1.9, 8), 1.6, 3.6, 0xecc766, taper: 0.0)
  model
}

// A striped pole with a wreath on top, which marks each end of the finish line.
pub fn finish_pole(center: Vector) -> Model {
  var model = Model { center, radius: 14.0 }
  for band in 0..9 {
    model.add_solid(
      ring(center, 0.3, 6),
      F64(band),
      F64(band + 1),
      if band % 2 == 0 { 0xd8442e } else { 0xfff3d6 },
    )
  }

  for index, place in ring(center, 1.2, 12) {
    model.add_ball(place, 8.6, 0.42, if index % 3 == 0 { 0xf2b632 } else { 0x5c8a3c })
  }

  model
}
