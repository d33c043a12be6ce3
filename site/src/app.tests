import test_tabs { BrowserTab, TestColor, css, role, wait }
import ./helpers {
  expect_apart_on_screen, figures, hold, open_game, open_on_phone, pressed, start_route,
}

with test_tabs

// The colors down a strip of the picture, between two heights.
fn colors_between(tab: BrowserTab, top: Int, bottom: Int) -> List<TestColor> {
  List.filled_by(bottom - top, row => {
    tab.color_at(role(:img, "The wagon and its haulers"), 409.0, F64(top + row))
  })
}

fn has_red(colors: [TestColor]) -> Bool { colors.any(color => color.r > 200 and color.g < 115) }
fn has_blue(colors: [TestColor]) -> Bool { colors.any(color => color.b > color.r + 40) }

fn has_brass(colors: [TestColor]) -> Bool {
  colors.any(color => color.r > 240 and color.g > 195 and color.b < 60)
}

test "the near haulers turn red for Pull while the far ones are still in Ease's blue" {
  set_time_limit(2m)
  tab = start_route("Miller's Lane")
  wait(1s)
  expect has_blue(colors_between(tab, 170, 190)) and not has_red(colors_between(tab, 170, 190))
  hold(tab, "up", 2s)
  expect has_red(colors_between(tab, 170, 190)) and not has_blue(colors_between(tab, 170, 190))
  expect has_blue(colors_between(tab, 70, 90)) and not has_red(colors_between(tab, 70, 90))
}

test "brass waves travel with a trumpeted call, and with no other" {
  set_time_limit(2m)
  tab = start_route("Miller's Lane")
  wait(1s)
  tab.key_down("up")
  wait(1s)
  expect not has_brass(colors_between(tab, 150, 190))
  tab.press("space")
  wait(0.2s)
  expect has_brass(colors_between(tab, 130, 170)) and not has_brass(colors_between(tab, 60, 100))
  tab.key_up("up")
  wait(1s)
  expect has_brass(colors_between(tab, 40, 80)) and not has_brass(colors_between(tab, 130, 190))
}

test "the arrows and the letters each hold their own call" {
  tab = start_route("Miller's Lane")
  labels = ["Pull", "Left", "Ease", "Right"]
  for index, key in ["up", "left", "down", "right", "w", "a", "s", "d"] {
    tab.key_down(key)
    expect pressed(tab) == [labels[index % 4]]
    tab.key_up(key)
    expect pressed(tab) == []
  }
}

test "a button that's held with the mouse is let go even off its edge" {
  tab = start_route("Miller's Lane")
  tab.point_at(role(:button, "Pull"), 20.0, 20.0)
  tab.pointer_down()
  tab.point_at(role(:img, "The wagon and its haulers"), 300.0, 200.0)
  expect pressed(tab) == ["Pull"]
  tab.pointer_up()
  expect pressed(tab) == []
}

test "two thumbs hold two calls, and a touch that's interrupted lets go" {
  tab = open_on_phone()
  tab.tap("Miller's Lane")
  tab.finger_down(role(:button, "Left"), 20.0, 20.0)
  tab.finger_down(role(:button, "Pull"), 20.0, 20.0, finger: 2)
  expect pressed(tab) == ["Pull", "Left"]
  tab.finger_up(finger: 2)
  expect pressed(tab) == ["Left"]
  tab.cancel_touch()
  expect pressed(tab) == []
}

test "Escape pauses and carries on, and a key that was let go meanwhile doesn't stick" {
  tab = start_route("Miller's Lane")
  tab.key_down("up")
  tab.press("escape")
  expect tab.is_visible("The parade is waiting")
  tab.key_up("up")
  tab.press("escape")
  expect not tab.is_visible("The parade is waiting") and pressed(tab) == []
  tab.key_down("left")
  expect pressed(tab) == ["Left"]
}

test "one press of a key pauses, however long it's held, and the next press carries on" {
  set_time_limit(2m)
  key = each("enter", "escape")
  tab = start_route("Miller's Lane")
  if key != "escape" { tab.focus("Pause") }
  tab.key_down(key)
  for _ in 0..3 {
    tab.key_repeat(key)
    expect tab.is_visible("The parade is waiting")
  }

  tab.key_up(key)
  expect tab.is_visible("The parade is waiting")
  tab.press(key)
  expect not tab.is_visible("The parade is waiting")
}

test "leaving the tab pauses a parade, but not the title" {
  set_time_limit(2m)
  tab = open_game()
  tab.hide()
  tab.show()
  expect not tab.is_visible("The parade is waiting")
  tab.click("Chapel Hill")
  tab.hide()
  tab.show()
  expect tab.is_visible("The parade is waiting")
  tab.click("Choose a route")
  expect tab.is_focused("Chapel Hill")
}

test "on a phone, the routes and the controls all fit on the screen without overlapping" {
  tab = open_game(390, 780)
  last_route = tab.bounding_box(role(:button, "Chapel Hill"))
  expect last_route.y + last_route.height <= 780.0
  tab.click("Miller's Lane")
  boxes = tab.bounding_boxes(css("header, .route-map, .ropes, .advice p, .pad button"))
  expect boxes.size == 9
  expect_apart_on_screen(boxes, 390.0, 780.0)
}

test "the browser's own shortcuts aren't calls, and Command lets go of any that are held" {
  tab = start_route("Miller's Lane")
  tab.press("ctrl+a")
  wait(1s)
  expect tab.is_visible("Hold ↑ Pull to set off.")
  tab.key_down("up")
  tab.press("meta+c")
  expect pressed(tab) == []
}

test "clicking about at random breaks nothing" {
  set_time_limit(5m)
  open_game(500, 320).run_random_steps(25)
}

test "the later of two opposite keys counts, and the earlier comes back when it's let go" {
  set_time_limit(2m)
  tab = start_route("Miller's Lane")
  tab.key_down("up")
  wait(1s)
  hold(tab, "down", 1s)
  expect figures(tab, "#near") == ["Ease"]
  wait(1s)
  expect figures(tab, "#near, #far") == ["Pull", "Ease"]
}

test "a key that's held all through a pause counts again once it repeats" {
  tab = start_route("Miller's Lane")
  tab.key_down("up")
  tab.press("escape")
  tab.press("escape")
  expect pressed(tab) == []
  tab.key_repeat("up")
  expect pressed(tab) == ["Pull"]
}
