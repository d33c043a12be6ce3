type Decimeters = Int where -28 <= it <= 28
type Speed = Int where 1 <= it <= 7

// Lets a wagon run east at a steady speed toward someone who never moves.
fn run_toward(person: Vector, speed: F64) -> (Cordon, Marshal) {
  start = Wagon { center: Vector {}, forward: Vector { x: 1.0 }, speed }
  var scene = Cordon(start, [person]) else panic("they start clear")
  var marshal = Marshal()
  for _ in 0..1_200 {
    marshal.look_out(scene)
    cart = scene.wagon
    rolled = Wagon { ..cart, center: cart.point_at(speed * tick_seconds, 0.0) }

    // The brake has to be enough, without the cordon stopping the wagon dead.
    expect scene.move_wagon(if marshal.is_halting { braked(cart) } else { rolled })
  }

  (scene, marshal)
}

test "the marshal brakes in time for someone who stands their ground" (
  across: Decimeters,
  speed: Speed,
) {
  (scene, marshal) = run_toward(Vector { x: 20.0, y: F64(across) / 10.0 }, F64(speed))
  expect scene.wagon.speed == 0.0 and marshal.halts.size == 1
  expect 14.8 < scene.wagon.center.x < 15.3
}

test "the marshal lets the wagon pass someone who is clear of it" {
  (scene, marshal) = run_toward(Vector { x: 20.0, y: each(-3.0, 3.0) }, 5.0)
  expect scene.wagon.center.x > 99.0 and marshal.halts.is_empty()
}

test "the brake stays on while anyone is in the way, and the next whistle is a new stop" {
  cart = Wagon { center: Vector { y: 3.0 }, forward: Vector { x: 1.0 } }
  var marshal = Marshal(), seen = List<(Bool, Int)>()
  for ahead in [8.0, 4.5, 8.0, 4.5, 13.0, 4.5] {
    marshal.look_out(Cordon(cart, [cart.point_at(ahead, 0.0)]) else panic("they stand clear"))
    seen.push((marshal.is_halting, marshal.halts.size))
  }

  expect seen == [(false, 0), (true, 1), (true, 1), (true, 1), (false, 1), (true, 2)]
}
