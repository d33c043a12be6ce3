import browser
import ./picture/brush { Brush }
import ./picture/camera { Camera, Screen }
import ./picture/scene
import ./picture/scenery { Scenery }
import ./rules/town { Town }

fn show_town(canvas: HTMLCanvasElement) {
  pen = canvas.get_context("2d") else return
  (width, height) = Window.size()
  canvas.width = width
  canvas.height = height
  town = Town(:market)
  mark = town.street.mark_at(90.0)
  screen = Screen { width: F64(width), height: F64(height) }
  scene.paint(Brush { pen, camera: Camera.behind(mark.point, mark.forward, screen) }, Scenery(town))
}

view Page() {
  <main>
    <canvas role="img" aria-label="The town" on.mount={show_town(element)}></canvas>
  </main>
}
