test "an effort and a side make one call" {
  var held = Held()
  expect held.call().words() == "Steady"
  held.press(:key("KeyA"), :left)
  expect held.call().words() == "Steady left"
  held.press(:pointer(3), :pull)
  expect held.call().words() == "Pull left"
}

test "the later of two opposites counts, and the earlier comes back when it's let go" {
  var held = Held()
  held.press(:key("ArrowLeft"), :left)
  held.press(:key("ArrowRight"), :right)
  held.press(:key("ArrowLeft"), :left)
  expect held.call().side == :right
  held.release(:key("ArrowRight"))
  expect held.call().side == :left
}

test "a control that's held by two keys lasts until both are let go" {
  var held = Held()
  held.press(:key("ArrowUp"), :pull)
  held.press(:key("KeyW"), :pull)
  held.release(:key("ArrowUp"))
  expect held.call().effort == :pull
  held.release(:key("KeyW"))
  expect held.is_empty()
}
