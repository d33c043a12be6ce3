// The canvas, and the loop that keeps it painted.
import browser
import ./game
import ./picture/brush { Brush }
import ./picture/camera { Camera, Screen }
import ./picture/figures { Sheet }
import ./picture/scene
import ./picture/scenery { Scenery }

// More pixels than this cost frames, and add little.
const most_pixels = 3_500_000.0

pub view Stage() {
  <canvas role="img" aria-label="The parade" on.mount={await keep_painted(element)}></canvas>
}

fn keep_painted(canvas: HTMLCanvasElement) {
  pen = canvas.get_context("2d") else return
  sheet = Sheet()
  scenery = Scenery(game.town)
  loop {
    _ = await Window.next_frame()
    screen = fit_to_window(canvas, pen)
    view_point =
      Camera.behind(game.current.wagon().center, camera.best_direction(game.current), screen)
    scene.paint(Brush { pen, camera: view_point }, sheet, scenery, game.town, game.current)
  }
}

fn fit_to_window(canvas: HTMLCanvasElement, pen: CanvasRenderingContext2D) -> Screen {
  (width, height) = Window.size()
  ratio = min(window.device_pixel_ratio, (most_pixels / F64(max(width * height, 1))).sqrt())
  across = (F64(width) * ratio).to_int_clamped(1, 8_192)
  down = (F64(height) * ratio).to_int_clamped(1, 8_192)

  // Setting either of these wipes the canvas.
  if canvas.width != across { canvas.width = across }
  if canvas.height != down { canvas.height = down }
  pen.set_transform(ratio, 0, 0, ratio, 0, 0)
  Screen { width: F64(width), height: F64(height) }
}
