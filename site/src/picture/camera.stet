// A camera that hangs above the town and looks down at a slant.
import ../rules/parade { Parade }
import ../rules/vector { Vector }

// title.css makes the title's panel 29rem wide, and a rem is 16 pixels at the usual size of text.
pub const title_panel_width = 29.0 * 16.0

// A place on the ground, and a height above it.
pub data Point { ground: Vector, z: F64 = 0.0 }

// A place on the screen. `scale` is how many pixels a meter takes up there.
pub data Spot { x: F64, y: F64, scale: F64 }

pub data Screen { width: F64, height: F64 }

// The camera is over `foot`, and what it aims at appears at `middle`.
pub data Camera {
  screen: Screen,
  middle: Vector,
  foot: Vector,
  height: F64,
  forward: Vector,
  tilt: Vector,
  focal_length: F64,
}

fn aimed_at(target: Vector, forward: Vector, distance: F64, height: F64, screen: Screen) -> Camera {
  Camera {
    screen,
    middle: Vector { x: screen.width / 2.0, y: screen.height / 2.0 },
    foot: target - forward * distance,
    height,
    forward,
    tilt: Vector { x: distance, y: height }.unit(),
    focal_length: min(screen.height * 1.2, screen.width * 1.9),
  }
}

// The direction that keeps both the wagon and the bulk of the ropes in view.
pub fn best_direction(parade: Parade) -> Vector {
  cart = parade.wagon()
  along_ropes = (parade.ropes[1].knots[16].point - cart.center).unit()
  cart.forward.mix(along_ropes, 0.45).unit()
}

// The player's view, from above and behind the wagon.
pub fn Camera.behind(wagon: Vector, forward: Vector, screen: Screen) -> Camera {
  // An upright phone has its controls under the wagon, so the camera aims nearer to it.
  lead = if screen.width > screen.height { 16.0 } else { 10.0 }
  aimed_at(wagon + forward * lead, forward, 28.0 + lead, 38.0, screen)
}

// The view behind the title, from over the haulers' heads, which leaves room for its panel.
pub fn Camera.facing(wagon: Vector, forward: Vector, screen: Screen) -> Camera {
  backward = (forward.to_the_right() * 0.16 - forward).unit()
  camera = aimed_at(wagon + forward * 5.0, backward, 40.0, 23.0, screen)
  if screen.width > screen.height {
    Camera {
      ..camera,
      middle: Vector { x: (screen.width + title_panel_width) / 2.0, y: screen.height * 0.56 },
    }
  } else {
    Camera {
      ..camera,
      middle: Vector { x: screen.width / 2.0, y: screen.height * 0.2 },
      focal_length: screen.height * 0.45,
    }
  }
}

pub fn Camera.project(self, point: Point) -> Spot {
  from_foot = point.ground - @foot
  ahead = @forward.dot(from_foot)
  below = @height - point.z

  // Anything that's nearly level with the lens is far off the screen, so it needn't be exact.
  scale = @focal_length / max(ahead * @tilt.x + below * @tilt.y, 2.0)
  Spot {
    x: @middle.x + @forward.cross(from_foot) * scale,
    y: @middle.y + (below * @tilt.x - ahead * @tilt.y) * scale,
    scale,
  }
}

// Whether anything within `radius` meters of a place might be on the screen.
pub fn Camera.sees(self, ground: Vector, radius: F64) -> Bool {
  if @forward.dot(ground - @foot) < 0.0 { return false }
  spot = @project(Point { ground })
  margin = radius * spot.scale
  -margin < spot.x < @screen.width + margin and -margin < spot.y < @screen.height + margin
}
