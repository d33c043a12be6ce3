const laptop = Screen { width: 1280.0, height: 720.0 }
const phone = Screen { width: 390.0, height: 800.0 }
const east = Vector { x: 1.0 }

test "the wagon and the far end of the ropes are both in view, with right on the right" {
  screen = each(laptop, phone)
  camera = Camera.behind(Vector {}, east, screen)
  wagon = camera.project(Point { ground: Vector {} })
  far_end = camera.project(Point { ground: Vector { x: 74.0 } })
  expect wagon.x == screen.width / 2.0 and 0.0 < far_end.y < wagon.y < screen.height * 0.8
  expect far_end.scale < wagon.scale
  expect camera.project(Point { ground: Vector { y: 3.0 } }).x > wagon.x
  expect camera.project(Point { ground: Vector {}, z: 3.0 }).y < wagon.y
  expect not camera.sees(Vector { x: -80.0 }, 5.0)
}
