// The model of the harvest wagon: a painted tower of three storeys, crowned with a wheatsheaf.
import ../rules/quad { Quad }
import ../rules/vector { Vector }
import ../rules/wagon { Wagon }
import ./camera { Point }
import ./model { Color, Model, portion, ring, scaled }

pub const height = 15.0

const crimson: Color = 0xc22f2a
const gold: Color = 0xf5bd3a
const teal: Color = 0x1f7a74
const cream: Color = 0xfff3d6
const oak: Color = 0x6e482c
const harvest: List<Color> = [0xf08a24, 0x8fb04a, 0xf2c94c, 0xf08a24, 0xd23c2c]

const wheel_radius = 1.4
const deck_height = 3.4

// `sway` is how far the top leans, and `rolled` is how far the wheels have gone, both in meters.
pub fn build(cart: Wagon, sway: Vector, rolled: F64, is_halting: Bool, viewer: Vector) -> Model {
  var model = Model { center: cart.center, radius: 20.0 }
  for ahead in [2.4, -2.4] {
    for sign in [-1.0, 1.0] {
      add_wheel(edit model, cart, ahead, sign, rolled / wheel_radius)
    }
  }

  add_body(edit model, cart)

  // The further of the two riders goes behind the tower.
  is_from_behind = cart.ahead_of(viewer) < 0.0
  if is_from_behind {
    add_marshal(edit model, cart, is_halting)
  } else {
    add_caller(edit model, cart)
  }

  add_storey(edit model, cart, cart.center + sway * 0.25, 2.9, deck_height, 6.6)
  add_storey(edit model, cart, cart.center + sway * 0.5, 2.0, 7.5, 9.9)
  add_sheaf(edit model, cart.center + sway * 0.8, cart.center + sway)
  if is_from_behind {
    add_caller(edit model, cart)
  } else {
    add_marshal(edit model, cart, is_halting)
  }

  model
}

fn add_wheel(edit model: Model, cart: Wagon, ahead: F64, sign: F64, turned: F64) {
  (inner, outer) = (sign * (wagon.width / 2.0 - 0.55), sign * wagon.width / 2.0)
  (left, right) = (min(inner, outer), max(inner, outer))
  rim = ring(Vector {}, wheel_radius, 12)
    .map(corner => Vector.at_angle(corner.angle() + turned) * wheel_radius)
  for index in 0..rim.size {
    (from, to) = (rim[index], rim[(index + 1) % rim.size])
    corners: List<Point> = [
      Point { ground: cart.point_at(ahead + from.x, right), z: wheel_radius - from.y },
      Point { ground: cart.point_at(ahead + from.x, left), z: wheel_radius - from.y },
      Point { ground: cart.point_at(ahead + to.x, left), z: wheel_radius - to.y },
      Point { ground: cart.point_at(ahead + to.x, right), z: wheel_radius - to.y },
    ]

    model.add_face(corners.reversed(), if index % 2 == 0 { 0x3a2e2c } else { 0x5a4a44 })
    var spoke = [(Vector {}), from, to].map(at => Point {
      ground: cart.point_at(ahead + at.x, outer),
      z: wheel_radius - at.y,
    })

    if sign < 0.0 { spoke.reverse() }
    model.add_face(spoke, if index % 2 == 0 { gold } else { oak })
  }
}

// The body is hung with a cloth, and its deck is heaped with the harvest.
fn add_body(edit model: Model, cart: Wagon) {
  body = Quad.rectangle(cart.center, cart.forward, wagon.length, wagon.width - 1.1)
  model.add_solid(body.corners, 0.9, deck_height, crimson)
  for index in 0..4 {
    edge = body.edge(index)
    model.add_wall(edge, 0.9, 1.25, gold)
    panels = if index % 2 == 0 { 3 } else { 6 }
    for panel in 0..panels {
      span = portion(edge, F64(panel) / F64(panels), F64(panel + 1) / F64(panels))
      model.add_wall(
        portion(span, 0.18, 0.82),
        1.55,
        2.8,
        if panel % 2 == 0 { teal } else { cream },
      )
    }
  }

  deck = Quad.rectangle(cart.center, cart.forward, wagon.length, wagon.width - 0.6)
  model.add_solid(deck.corners, deck_height - 0.3, deck_height, gold)
  model.add_flat(scaled(deck.corners, 0.92), deck_height, oak)
  for index in 0..22 {
    ahead = (F64(index / 2) - 5.0) * 0.66
    place = cart.point_at(ahead, if index % 2 == 0 { -1.75 } else { 1.75 })
    model.add_ball(place, deck_height + 0.3, 0.36, harvest[index % harvest.size])
  }
}

// A room with a window in each wall, under a flared roof that has a lantern at each corner.
fn add_storey(edit model: Model, cart: Wagon, center: Vector, size: F64, floor: F64, eaves: F64) {
  room = Quad.rectangle(center, cart.forward, size, size)
  roof = scaled(room.corners, 1.42)
  for corner in roof {
    model.add_ball(corner, eaves - 0.55, 0.3, 0xffd76a, light: 1.0)
  }

  model.add_solid(room.corners, floor, eaves, cream)
  for index in 0..4 {
    edge = room.edge(index)
    model.add_wall(portion(edge, 0.0, 0.13), floor, eaves, crimson)
    model.add_wall(portion(edge, 0.87, 1.0), floor, eaves, crimson)
    model.add_wall(portion(edge, 0.3, 0.7), floor + 0.5, eaves - 0.7, teal)
  }

  model.add_solid(roof, eaves, eaves + 0.2, gold)
  model.add_solid(scaled(roof, 0.94), eaves + 0.2, eaves + 1.0, crimson, taper: 0.5)
}

fn add_sheaf(edit model: Model, foot: Vector, top: Vector) {
  model.add_solid(ring(foot, 0.8, 8), 10.8, 12.2, 0xe0ac48, taper: 0.55)
  model.add_solid(ring(foot, 0.5, 8), 12.1, 12.5, teal)
  model.add_solid(ring(top, 0.42, 8), 12.5, 13.9, 0xf0c65a, taper: 2.3)
  for ear in ring(top, 0.9, 11) { model.add_ball(ear, 14.1, 0.27, 0xf0c04e, light: 0.7) }
  for ear in ring(top, 0.45, 6) { model.add_ball(ear, 14.6, 0.27, 0xffdc78) }

  model.add_ball(top, height, 0.27, 0xffe9a0)
}

fn add_rider(edit model: Model, place: Vector, coat: Color, hat: Color) {
  model.add_solid(ring(place, 0.42, 6), deck_height, deck_height + 1.2, coat, taper: 0.6)
  model.add_ball(place, deck_height + 1.45, 0.26, 0xf0c29a)
  model.add_solid(ring(place, 0.38, 6), deck_height + 1.6, deck_height + 2.1, hat, taper: 0.0)
}

// The marshal's flag goes up with the whistle.
fn add_marshal(edit model: Model, cart: Wagon, is_halting: Bool) {
  add_rider(edit model, cart.point_at(3.4, 1.7), 0x23283a, 0x23283a)
  if is_halting {
    cloth = (cart.point_at(3.4, 3.8), cart.point_at(3.4, 2.1))
    model.add_wall(portion(cloth, 0.93, 1.0), deck_height, 7.4, oak)
    model.add_wall(cloth, 6.0, 7.4, 0xff3b2f)
  }
}

// The player stands at the back, where the camera can see them.
fn add_caller(edit model: Model, cart: Wagon) {
  add_rider(edit model, cart.point_at(-3.0, 0.0), cream, gold)
}
