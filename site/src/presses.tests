import random
import test_tabs { BrowserTab, css, role, wait }
import ./helpers { figures, hold, open_on_phone, pressed }

with test_tabs

fn is_muted(tab: BrowserTab) -> Bool {
  tab.attribute(css("[aria-label=Mute]"), "aria-pressed") == "true"
}

fn tap_with(tab: BrowserTab, finger: Int, name: Str) {
  tab.finger_down(role(:button, name), 20.0, 20.0, finger: finger)
  tab.finger_up(finger: finger)
}

test "a second finger mutes and pauses while the first holds Pull" {
  set_time_limit(2m)
  tab = open_on_phone()
  tab.tap("Miller's Lane")
  wait(1s)
  tab.finger_down(role(:button, "Pull"), 20.0, 20.0)
  for should_be_muted in [true, false] {
    tap_with(tab, 2, "Mute")
    wait(1s)
    expect is_muted(tab) == should_be_muted
    expect pressed(tab) == ["Pull"] and figures(tab, "#near") == ["Pull"]
  }

  tap_with(tab, 2, "Pause")
  wait(2s)
  expect tab.is_checked("Show the ghost")
  tab.finger_down(css("dialog label"), 20.0, 20.0, finger: 2)
  tab.finger_up(finger: 2)
  expect not tab.is_checked("Show the ghost")
  tab.finger_up()
  wait(2s)
  expect tab.is_visible("The parade is waiting") and figures(tab, "#time") == ["0:02"]
  tab.tap("Carry on")
  wait(1s)
  tab.tap("Mute")
  expect is_muted(tab)
  tab.click("Mute")
  expect not is_muted(tab)
  tab.press_in("Mute", "enter")
  expect is_muted(tab)
}

// What the page should show after each tap.
data Taps {
  is_muted: Bool = false,
  is_paused: Bool = false,
  is_watching: Bool = false,
  is_fast: Bool = false,
}

// The buttons that can be tapped now, each with what it leads to.
fn Taps.choices(self) -> List<(Text, Taps)> {
  if @is_watching {
    [
      ("4×", Taps { ..self, is_fast: not @is_fast }),
      ("Leave", Taps { ..self, is_watching: false, is_fast: false }),
    ]
  } else if @is_paused {
    [
      ("Carry on", Taps { ..self, is_paused: false }),
      ("Watch it back", Taps { ..self, is_watching: true }),
    ]
  } else {
    [
      ("Mute", Taps { ..self, is_muted: not @is_muted }),
      ("Pause", Taps { ..self, is_paused: true }),
    ]
  }
}

fn expect_shown(tab: BrowserTab, taps: Taps) {
  expect tab.is_visible("Timeline") == taps.is_watching
  if taps.is_watching {
    expect (tab.attribute("4×", "aria-pressed") == "true") == taps.is_fast
  } else {
    expect is_muted(tab) == taps.is_muted
    expect tab.is_visible("The parade is waiting") == taps.is_paused
  }
}

// Fingers 1 to 3 each have a place of their own, which is a call or the picture. At random, each
// goes down and drifts a little, or lifts.
fn shift_fingers(tab: BrowserTab, taps: Taps, edit down: Set<Int>, edit rng: random.Rng) {
  for finger in 1..=3 {
    if rng.below(3) != 0 { continue }
    if down.swap_remove(finger) {
      tab.finger_up(finger: finger)
    } else if not taps.is_paused {
      place = [role(:button, "Pull"), role(:button, "Left"), css("canvas")][finger - 1]
      y = if finger == 3 { 300.0 } else { 10.0 }
      tab.finger_down(place, 20.0, y, finger: finger)
      if finger != 3 or down.is_empty() { tab.finger_move(place, 20.0, y + 30.0, finger: finger) }
      _ = down.add(finger)
    }

    expect_shown(tab, taps)
  }
}

test "each tap on a parade's buttons counts once, whatever other fingers do before, during or after" {
  set_time_limit(5m)
  tab = open_on_phone()
  tab.tap("Miller's Lane")
  wait(1s)
  hold(tab, "up", 1s)
  var rng = random.new(each(0..2)), taps = Taps {}, down = Set<Int>()
  for _ in 0..40 {
    shift_fingers(tab, taps, edit down, edit rng)
    (name, next) = taps.choices()[rng.below(2)]
    tab.finger_down(role(:button, name), 20.0, 20.0, finger: 4)
    shift_fingers(tab, taps, edit down, edit rng)
    calls = pressed(tab)

    // A finger that slides off its button presses nothing.
    if rng.below(5) == 0 {
      tab.finger_move(
        role(:button, name),
        20.0,
        if taps.is_paused { -80.0 } else { 120.0 },
        finger: 4,
      )
    } else {
      taps = next
    }

    tab.finger_up(finger: 4)
    expect_shown(tab, taps)
    expect pressed(tab) == if taps.is_paused { [] } else { calls }

    // The page drops a tap that comes at once on a button that the last one brought up.
    wait(0.6s)
  }
}
