import test_tabs { role, wait }
import ./helpers { figures, hold, open_game, open_on_phone, pressed, start_route }

with test_tabs

test "the arrows and the letters each hold their own call" {
  tab = start_route("Miller's Lane")
  labels = ["Pull", "Left", "Ease", "Right"]
  for index, key in ["up", "left", "down", "right", "w", "a", "s", "d"] {
    tab.key_down(key)
    expect pressed(tab) == [labels[index % 4]]
    tab.key_up(key)
    expect pressed(tab) == []
  }
}

test "a button that's held with the mouse is let go even off its edge" {
  tab = start_route("Miller's Lane")
  tab.point_at(role(:button, "Pull"), 20.0, 20.0)
  tab.pointer_down()
  tab.point_at(role(:img, "The wagon and its haulers"), 300.0, 200.0)
  expect pressed(tab) == ["Pull"]
  tab.pointer_up()
  expect pressed(tab) == []
}

test "two thumbs hold two calls, and a touch that's interrupted lets go" {
  tab = open_on_phone()
  tab.tap("Miller's Lane")
  tab.finger_down(role(:button, "Left"), 20.0, 20.0)
  tab.finger_down(role(:button, "Pull"), 20.0, 20.0, finger: 2)
  expect pressed(tab) == ["Pull", "Left"]
  tab.finger_up(finger: 2)
  expect pressed(tab) == ["Left"]
  tab.cancel_touch()
  expect pressed(tab) == []
}

test "Escape pauses and carries on, and a key that was let go meanwhile doesn't stick" {
  tab = start_route("Miller's Lane")
  tab.key_down("up")
  tab.press("escape")
  expect tab.is_visible("The parade is waiting")
  tab.key_up("up")
  tab.press("escape")
  expect not tab.is_visible("The parade is waiting") and pressed(tab) == []
  tab.key_down("left")
  expect pressed(tab) == ["Left"]
}

test "leaving the tab pauses a parade, but not the title" {
  set_time_limit(2m)
  tab = open_game()
  tab.hide()
  tab.show()
  expect not tab.is_visible("The parade is waiting")
  tab.click("Chapel Hill")
  tab.hide()
  tab.show()
  expect tab.is_visible("The parade is waiting")
  tab.click("Choose a route")
  expect tab.is_focused("Chapel Hill")
}

test "the browser's own shortcuts aren't calls, and Command lets go of any that are held" {
  tab = start_route("Miller's Lane")
  tab.press("ctrl+a")
  wait(1s)
  expect tab.is_visible("Hold ↑ Pull to set off.")
  tab.key_down("up")
  tab.press("meta+c")
  expect pressed(tab) == []
}

test "clicking about at random breaks nothing" {
  set_time_limit(5m)
  open_game(500, 320).run_random_steps(25)
}

test "the later of two opposite keys counts, and the earlier comes back when it's let go" {
  set_time_limit(2m)
  tab = start_route("Miller's Lane")
  tab.key_down("up")
  wait(1s)
  hold(tab, "down", 1s)
  expect figures(tab, "#near") == ["Ease"]
  wait(1s)
  expect figures(tab, "#near, #far") == ["Pull", "Ease"]
}
