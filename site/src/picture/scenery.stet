// Everything in a town that never moves. It's built once for each route.
import random { Rng }
import ../rules/quad { Quad }
import ../rules/routes { Leg, Route }
import ../rules/street { Stretch, stretches }
import ../rules/town { Town }
import ../rules/vector { Vector }
import ./houses
import ./model { Color, Model, ring, shadow_per_meter }
import ./props

const paving: Color = 0xcbb79a
const cobbles: List<Color> = [0xc0ab8e, 0xd4c2a6, 0xbba68d, 0xd0bb9a]
const slab_length = 8.0

// Back gardens are dotted over a grid of this size, out to this far from the route.
const plot_size = 14.0
const outskirts = 115.0

// Each shadow is an outline on the ground.
pub data Scenery {
  route: Route,
  ground: List<Model> = [],
  shadows: List<List<Vector>> = [],
  standing: List<Model> = [],
}

pub fn Scenery.new(town: Town) -> Scenery {
  var scenery = Scenery { route: town.route }, rng = random.new(Int(town.route))
  for index, stretch in stretches(town.legs) { scenery.pave(stretch, town.legs[index], edit rng) }

  scenery.add_wagon_house(town, edit rng)
  scenery.add_finish(town)
  for block in town.blocks {
    if block.prop is some(kind) {
      scenery.standing.push(props.prop(kind, block.outline, edit rng))
      scenery.shadows.append(shadow_of(block.outline, if kind == :gate_tower { 10.0 } else { 2.0 }))
    } else {
      scenery.add_house(block.outline, is_on_route: true, edit rng)
    }
  }

  scenery.add_outskirts(town, edit rng)
  scenery
}

// The paving runs on past the corner, to fill the outside of the bend.
fn Scenery.pave(edit self, stretch: Stretch, leg: Leg, edit rng: Rng) {
  length = leg.length + if leg.turn == 0.0 { 85.0 } else { leg.width * leg.turn.abs() / 160.0 }
  var along = if @ground.is_empty() { 0.0 } else { -slab_length / 2.0 }
  while along < length + slab_length / 2.0 {
    center = stretch.start + stretch.forward * along
    var slab = Model { center, radius: 18.0 }
    slab.add_flat(
      Quad.rectangle(center, stretch.forward, slab_length + 0.3, leg.width + 3.0).corners,
      0.0,
      paving,
    )
    for _ in 0..16 {
      across = stretch.forward.to_the_right() * ((rng.float() - 0.5) * leg.width)
      place = center + across + stretch.forward * ((rng.float() - 0.55) * (slab_length - 1.5))
      stone = Quad.rectangle(place, stretch.forward, 0.55, 0.8 + rng.float())
      slab.add_flat(stone.corners, 0.0, houses.pick(cobbles, edit rng), is_detail: true)
    }

    if leg.is_uphill and along > 0.0 { add_chevron(edit slab, stretch.forward, leg.width / 2.0) }
    @ground.push(slab)
    along += slab_length
  }
}

// The hill is paved with ribs that point up it.
fn add_chevron(edit slab: Model, forward: Vector, half_width: F64) {
  for sign in [-1.0, 1.0] {
    tip = slab.center + forward * 2.0
    end = slab.center - forward * 2.0 + forward.to_the_right() * (half_width * sign)
    rib = Quad.rectangle(tip.mix(end, 0.5), (end - tip).unit(), tip.distance_to(end), 0.9)
    slab.add_flat(rib.corners, 0.0, 0xa08a6e)
  }
}

// The wagon's own hall closes off the street behind the start.
fn Scenery.add_wagon_house(edit self, town: Town, edit rng: Rng) {
  start = town.street.marks[0]
  outline =
    Quad.rectangle(start.point - start.forward * 5.0, start.forward, 10.0, town.legs[0].width)
  @standing.push(houses.house(outline, 8.0, is_on_route: true, edit rng))
}

fn Scenery.add_finish(edit self, town: Town) {
  (street, half_width) = (town.street, town.leg_at(town.street.finish).width / 2.0)
  mark = street.mark_at(street.finish)
  var line = Model { center: mark.point, radius: 16.0 }
  for square in 0..36 {
    offset = (F64(square / 2) - 8.5) * half_width / 9.0
    place = street.point_at(street.finish + F64(square % 2) - 0.5, offset)
    color = if (square + square / 2) % 2 == 0 { 0xd8442e } else { 0xfff3d6 }
    line.add_flat(Quad.rectangle(place, mark.forward, 1.0, half_width / 9.0).corners, 0.0, color)
  }

  @ground.push(line)
  for sign in [-1.0, 1.0] {
    @standing.push(
      props.finish_pole(street.point_at(street.finish + 2.0, (half_width + 2.0) * sign))
    )
    for row in 1..8 {
      offset = (half_width + 5.0 + F64(row % 2) * 3.0) * sign
      @standing.push(props.haystack(street.point_at(street.finish + F64(row) * 10.0, offset)))
    }
  }
}

fn Scenery.add_house(edit self, outline: Quad, is_on_route: Bool, edit rng: Rng) {
  height = 4.6 + rng.float() * 1.8
  @standing.push(houses.house(outline, height, is_on_route, edit rng))
  @shadows.append(shadow_of(outline, height + 1.0))
}

fn Scenery.add_outskirts(edit self, town: Town, edit rng: Rng) {
  for column in -30..30 {
    for row in -36..10 {
      jitter = Vector { x: rng.float(), y: rng.float() } * 4.0
      center = Vector { x: F64(column), y: F64(row) } * plot_size + jitter
      nearest = town.street.marks.min_by(mark => mark.point.distance_to(center)) else continue
      distance = nearest.point.distance_to(center)
      if distance < 24.0 or distance > outskirts { continue }
      if distance > 26.0 and rng.chance(0.5) {
        facing = if rng.chance(0.5) { nearest.forward } else { nearest.forward.to_the_right() }
        @add_house(
          Quad.rectangle(center, facing, 6.5, 7.5 + rng.float() * 2.0),
          is_on_route: false,
          edit rng,
        )
      } else {
        radius = 2.4 + rng.float() * 1.4
        @standing.push(props.tree(center, radius, edit rng))
        @shadows.push(ring(center + shadow_per_meter * (radius + 1.0), radius, 10))
      }
    }
  }
}

// Each wall that faces away from the sun casts a patch of shade.
pub fn shadow_of(outline: Quad, height: F64) -> List<List<Vector>> {
  var patches = List<List<Vector>>()
  for index in 0..4 {
    (start, end) = outline.edge(index)
    cast = shadow_per_meter * height
    if outline.outward(index).dot(cast) > 0.0 {
      patches.push([end, start, start + cast, end + cast])
    }
  }

  patches
}
