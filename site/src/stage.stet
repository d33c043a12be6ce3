// The canvas, and the loop that keeps it painted.
import browser
import ./game
import ./picture/brush { Brush }
import ./picture/camera { Camera, Screen }
import ./picture/figures { Sheet }
import ./picture/scene
import ./picture/scenery { Scenery }
import ./rules/routes { Route }
import ./rules/wagon { Wagon }

// More pixels than this cost frames, and add little.
const most_pixels = 3_500_000.0

// Everything that the picture depends on. While this stays the same, it needn't be painted again.
data Shot {
  route: Route,
  ticks: Int,
  ghost: Wagon?,
  is_title: Bool,
  screen: Screen,
  pixel_ratio: F64,
}

pub view Stage() {
  <canvas
    role="img"
    aria-label="The wagon and its haulers"
    on.mount={await keep_painted(element)}
  ></canvas>
}

fn keep_painted(canvas: HTMLCanvasElement) {
  pen = canvas.get_context("2d") else return
  sheet = Sheet()
  var scenery = Scenery(game.town), painted: Shot? = none
  loop {
    _ = await Window.next_frame()
    shot = current_shot()
    if painted == shot { continue }
    if scenery.route != shot.route { scenery = Scenery(game.town) }
    fit(canvas, pen, shot)
    brush = Brush { pen, camera: camera_for(shot) }
    scene.paint(brush, sheet, scenery, game.town, game.current, shot.ghost)
    painted = shot
  }
}

fn current_shot() -> Shot {
  (width, height) = Window.size()
  sharpest = (most_pixels / F64(max(width * height, 1))).sqrt()
  Shot {
    route: game.town.route,
    ticks: game.current.ticks,
    ghost: game.ghost_wagon,
    is_title: game.phase == :title,
    screen: Screen { width: F64(width), height: F64(height) },
    pixel_ratio: min(window.device_pixel_ratio, sharpest),
  }
}

fn camera_for(shot: Shot) -> Camera {
  (center, forward) = (game.current.wagon().center, camera.best_direction(game.current))
  if shot.is_title {
    Camera.facing(center, forward, shot.screen)
  } else {
    Camera.behind(center, forward, shot.screen)
  }
}

fn fit(canvas: HTMLCanvasElement, pen: CanvasRenderingContext2D, shot: Shot) {
  width = (shot.screen.width * shot.pixel_ratio).to_int_clamped(1, 8_192)
  height = (shot.screen.height * shot.pixel_ratio).to_int_clamped(1, 8_192)
  if canvas.width != width { canvas.width = width }
  if canvas.height != height { canvas.height = height }
  pen.set_transform(shot.pixel_ratio, 0, 0, shot.pixel_ratio, 0, 0)
}
