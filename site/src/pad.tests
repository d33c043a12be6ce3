import test_tabs { BrowserTab, css, role, wait }
import ./helpers { bands, figures, open_on_phone, start_route, take_ropes_at, watch_from_pause }

with test_tabs

// A press counts from the next frame.
fn blasts_soon(tab: BrowserTab) -> Text {
  wait(0.2s)
  figures(tab, "#blasts")[0]
}

fn pull_for_a_second() -> BrowserTab {
  tab = start_route("Miller's Lane")
  wait(1s)
  tab.key_down("up")
  wait(1s)
  tab
}

test "Space or a click trumpets the call, which is at the far end at 2.6 s" {
  set_time_limit(2m)
  tab = pull_for_a_second()
  expect figures(tab, "#blasts") == ["3"] and bands(tab) == [60.0, 190.0]
  if each(true, false) { tab.press("space") } else { tab.click("Trumpet") }
  wait(1s)
  expect figures(tab, "#blasts") == ["2"] and bands(tab) == [180.0, 70.0]
  wait(0.4s)
  expect figures(tab, "#far") == ["Ease"]
  wait(0.2s)
  expect figures(tab, "#far") == ["Pull"]
}

test "one finger holds Pull while another trumpets it, and holding the button is one press" {
  set_time_limit(2m)
  tab = open_on_phone()
  tab.tap("Miller's Lane")
  wait(1s)
  tab.finger_down(role(:button, "Pull"), 20.0, 20.0)
  wait(1s)
  tab.finger_down(role(:button, "Trumpet"), 20.0, 20.0, finger: 2)
  wait(1s)
  expect figures(tab, "#blasts") == ["2"] and bands(tab) == [180.0, 70.0]
  tab.finger_up()
  wait(1s)
  tab.finger_up(finger: 2)
  expect blasts_soon(tab) == "2" and bands(tab) == [72.0, 178.0]
}

test "the call that's trumpeted is the one held at the press, even if it changes in that frame" {
  set_time_limit(2m)
  tab = pull_for_a_second()
  tab.press("space")
  tab.key_up("up")
  wait(1s)
  expect bands(tab) == [59.0, 121.0, 70.0]
  tab.key_down("left")
  tab.press("space")
  wait(0.2s)
  expect figures(tab, "#blasts") == ["1"] and bands(tab) == [24.0, 47.0, 133.0, 46.0]
}

test "a press is free before the first call, once everyone has the call, and the second time" {
  set_time_limit(2m)
  tab = start_route("Miller's Lane")
  tab.press("space")
  wait(2s)
  expect figures(tab, "#time, #blasts") == ["0:00", "3"]
  tab.key_down("up")
  wait(5s)
  tab.press("space")
  tab.key_up("up")
  wait(1s)
  expect figures(tab, "#blasts") == ["3"] and bands(tab) == [60.0, 190.0]
  tab.press("space")
  wait(0.2s)
  tab.press("space")
  wait(0.8s)
  expect figures(tab, "#blasts") == ["2"] and bands(tab) == [180.0, 70.0]
}

test "three presses use up the blasts, a held Space uses one, and starting again has three" {
  set_time_limit(3m)
  is_held = each(false, true)
  tab = start_route("Miller's Lane")
  var left = List<Text>()
  for call in 0..4 {
    if call % 2 == 0 { tab.key_down("up") } else { tab.key_up("up") }
    wait(1s)
    if not is_held {
      tab.press("space")
    } else if call == 0 {
      tab.key_down("space")
    } else {
      tab.key_repeat("space")
    }

    wait(4s)
    left.append(figures(tab, "#blasts"))
  }

  expect left == if is_held { ["2", "2", "2", "2"] } else { ["2", "1", "0", "0"] }
  expect tab.count(css(".trumpet.spent")) == if is_held { 0 } else { 1 }
  tab.press("escape")
  tab.click("Start again")
  expect blasts_soon(tab) == "3"
}

test "Space is the trumpet when Mute or Pause has the focus, and doesn't press it" {
  set_time_limit(2m)
  tab = pull_for_a_second()
  tab.focus(each("Mute", "Pause"))
  tab.press("space")
  expect blasts_soon(tab) == "2"
  expect tab.attribute("Mute", "aria-pressed") == "false"
  expect not tab.is_visible("The parade is waiting")
}

test "a Space that's still down from a blast doesn't end a pause, and a new press does for free" {
  set_time_limit(2m)
  tab = pull_for_a_second()
  tab.key_down("space")
  wait(0.2s)
  tab.click("Pause")
  tab.key_repeat("space")
  tab.key_up("space")
  expect tab.is_visible("The parade is waiting")
  tab.press("space")
  expect not tab.is_visible("The parade is waiting") and blasts_soon(tab) == "2"
}

test "a replay shows the blasts that were left, and Space there or in the count spends none" {
  set_time_limit(2m)
  tab = pull_for_a_second()
  tab.press("space")
  wait(1s)
  tab.key_up("up")
  watch_from_pause(tab)
  expect figures(tab, "#blasts") == ["3"]
  tab.press_in("Timeline", "space")
  wait(3s)
  expect figures(tab, "#blasts") == ["2"] and bands(tab) == [180.0, 70.0]
  take_ropes_at(tab, 1)
  tab.key_down("up")
  wait(1s)
  tab.press("space")
  wait(3s)
  expect figures(tab, "#blasts, #far") == ["3", "Ease"]
  tab.press("space")
  expect blasts_soon(tab) == "2"
}

test "a blast that a pause cuts off isn't carried into another parade" {
  set_time_limit(2m)
  tab = pull_for_a_second()
  tab.press("space")
  if each(true, false) {
    watch_from_pause(tab)
    take_ropes_at(tab, 1)
  } else {
    tab.press("escape")
    tab.click("Start again")
  }

  wait(4s)
  expect figures(tab, "#blasts") == ["3"]
}

test "the mouse's right button gives no call and no blast" {
  set_time_limit(2m)
  tab = start_route("Miller's Lane")
  tab.right_click("Pull")
  wait(1s)
  expect figures(tab, "#time") == ["0:00"] and tab.is_visible("Hold ↑ Pull to set off.")
  tab.key_down("up")
  wait(1s)
  tab.right_click("Trumpet")
  expect blasts_soon(tab) == "3"
}
