import random
import test_tabs { BoundingBox, BrowserTab, css, role, wait }
import ./helpers {
  figures, hold, open_game, open_on_phone, pressed, set_off_unguided, start_route, take_ropes_at,
  wait_for_results, watch_from_pause,
}

with test_tabs

test "one press of a key pauses, however long it's held, and the next press carries on" {
  set_time_limit(2m)
  key = each("enter", "escape")
  tab = start_route("Miller's Lane")
  if key != "escape" { tab.focus("Pause") }
  tab.key_down(key)
  for _ in 0..3 {
    tab.key_repeat(key)
    expect tab.is_visible("The parade is waiting")
  }

  tab.key_up(key)
  expect tab.is_visible("The parade is waiting")
  tab.press(key)
  expect not tab.is_visible("The parade is waiting")
}

test "a key that's held all through a pause counts again once it repeats" {
  tab = start_route("Miller's Lane")
  tab.key_down("up")
  tab.press("escape")
  tab.press("escape")
  expect pressed(tab) == []
  tab.key_repeat("up")
  expect pressed(tab) == ["Pull"]
}

test "a key that's held to leave a replay doesn't go on to end the pause" {
  set_time_limit(2m)
  key = each("enter", "escape")
  tab = start_route("Miller's Lane")
  hold(tab, "up", 1s)
  watch_from_pause(tab)
  tab.focus("Leave")
  tab.key_down(key)
  for _ in 0..3 {
    tab.key_repeat(key)
    expect tab.is_visible("The parade is waiting")
  }
}

fn middle_of(box: BoundingBox) -> (F64, F64) { (box.x + box.width / 2.0, box.y + box.height / 2.0) }

fn finger_down_at(tab: BrowserTab, place: (F64, F64)) {
  tab.finger_down(css("body"), place.0, place.1)
}

test "a late tap where Pull was leaves the results up, and the buttons go at the line" {
  set_time_limit(5m)
  tab = open_on_phone()
  set_off_unguided(tab, 1s)
  wait(122s)
  tab.resize(390, 760)
  pull = middle_of(tab.bounding_box(role(:button, "Pull")))
  wait(1s)
  expect tab.texts(role(:status)) == ["Harvest home!"]
  buttons_after_line = tab.count(css(".pad button"))
  wait_for_results(tab)
  wait(0.5s)
  for held in [0s, 2s] {
    finger_down_at(tab, pull)
    wait(held)
    tab.finger_up()
    expect figures(tab, ".ribbons strong") == ["4 scrapes", "2:03 of 1:25", "2 stops"]
  }

  expect buttons_after_line == 0
  tab.tap("Choose a route")
  expect tab.is_visible("Chapel Hill")
}

test "a late Space or Enter starts no parade, and there's no wait after a replay" {
  set_time_limit(5m)
  tab = open_game()
  set_off_unguided(tab, 1s)
  wait(2m)
  wait_for_results(tab)
  wait(0.5s)
  for key in ["space", "enter"] {
    tab.press(key)
    expect tab.is_visible("Haul again")
  }

  wait(1s)
  tab.click("Watch it back")
  tab.press("escape")
  tab.click("Haul again")
  expect figures(tab, "#time") == ["0:00"] and tab.is_visible("Hold ↑ Pull to set off.")
}

type Presser = finger | mouse | enter | space

fn press_down(tab: BrowserTab, presser: Presser, target: Str) {
  (x, y) = middle_of(tab.bounding_box(target))
  match presser {
    :finger => finger_down_at(tab, (x, y))
    :mouse => {
      tab.point_at(css("body"), x, y)
      tab.pointer_down()
    }
    :enter | :space => {
      tab.focus(target)
      tab.key_down(presser.name)
    }
  }
}

// A key repeats while it's held.
fn let_up_after(tab: BrowserTab, presser: Presser, held: Duration) {
  wait(held)
  match presser {
    :finger => tab.finger_up()
    :mouse => tab.pointer_up()
    :enter | :space => {
      if held > 0s { tab.key_repeat(presser.name) }
      tab.key_up(presser.name)
    }
  }
}

// From a replay of the unguided parade, by way of its last moments in practice.
fn roll_on_past_line(tab: BrowserTab) {
  take_ropes_at(tab, 123)
  wait(5.4s)
  expect tab.texts(role(:status)) == ["Harvest home!"]
}

test "no press that begins before the results have been up for a second leaves them" {
  set_time_limit(10m)
  tab = open_game()
  set_off_unguided(tab, 1s)
  wait(2m)
  wait_for_results(tab)
  tab.resize(780, 700)
  ways_out = tab.texts(css("footer button")) + ["Watch scrape 3", "Goose Street, the flour cart"]
  expect ways_out.size == 6
  wait(1s)
  tab.click("Watch it back")
  var turn = 0
  for presser in Presser.all {
    for (delay, held) in [(0s, 3s), (0.4s, 0.7s), (0.9s, 0.2s)] {
      roll_on_past_line(tab)
      wait_for_results(tab)
      wait(delay)
      for target in ways_out {
        press_down(tab, presser, target)
        let_up_after(tab, presser, 0s)
        expect tab.is_visible("Haul again")
      }

      // Only one press can be held past the second, so the ways out take turns.
      turn += 1
      press_down(tab, presser, ways_out[turn % ways_out.size])
      let_up_after(tab, presser, held)
      expect tab.is_visible("Haul again")

      // The very next press counts.
      press_down(tab, presser, ["Watch it back", "Watch scrape 3"][turn % 2])
      let_up_after(tab, presser, 0s)
      expect tab.is_visible("Timeline")
    }
  }

  // A finger or a key may be down already, with a button coming up under it.
  tab.press("escape")
  place = middle_of(tab.bounding_box("Choose a route"))
  for presser in [Presser.finger, :enter, :space] {
    tab.click("Watch it back")
    roll_on_past_line(tab)
    if presser == :finger { finger_down_at(tab, place) } else { tab.key_down(presser.name) }
    wait_for_results(tab)
    let_up_after(tab, presser, 1.2s)
    expect tab.is_visible("Haul again")
  }
}

fn is_muted(tab: BrowserTab) -> Bool {
  tab.attribute(css("[aria-label=Mute]"), "aria-pressed") == "true"
}

fn tap_with(tab: BrowserTab, finger: Int, name: Str) {
  tab.finger_down(role(:button, name), 20.0, 20.0, finger: finger)
  tab.finger_up(finger: finger)
}

test "a second finger mutes and pauses while the first holds Pull" {
  set_time_limit(2m)
  tab = open_on_phone()
  tab.tap("Miller's Lane")
  wait(1s)
  tab.finger_down(role(:button, "Pull"), 20.0, 20.0)
  for should_be_muted in [true, false] {
    tap_with(tab, 2, "Mute")
    wait(1s)
    expect is_muted(tab) == should_be_muted
    expect pressed(tab) == ["Pull"] and figures(tab, "#near") == ["Pull"]
  }

  tap_with(tab, 2, "Pause")
  wait(2s)
  expect tab.is_checked("Show the ghost")
  tab.finger_down(css("dialog label"), 20.0, 20.0, finger: 2)
  tab.finger_up(finger: 2)
  expect not tab.is_checked("Show the ghost")
  tab.finger_up()
  wait(2s)
  expect tab.is_visible("The parade is waiting") and figures(tab, "#time") == ["0:02"]
  tab.tap("Carry on")
  wait(1s)
  tab.tap("Mute")
  expect is_muted(tab)
  tab.click("Mute")
  expect not is_muted(tab)
  tab.press_in("Mute", "enter")
  expect is_muted(tab)
}

// What the page should show after each tap.
data Taps {
  is_muted: Bool = false,
  is_paused: Bool = false,
  is_watching: Bool = false,
  is_fast: Bool = false,
}

// The buttons that can be tapped now, each with what it leads to.
fn Taps.choices(self) -> List<(Text, Taps)> {
  if @is_watching {
    [
      ("4×", Taps { ..self, is_fast: not @is_fast }),
      ("Leave", Taps { ..self, is_watching: false, is_fast: false }),
    ]
  } else if @is_paused {
    [
      ("Carry on", Taps { ..self, is_paused: false }),
      ("Watch it back", Taps { ..self, is_watching: true }),
    ]
  } else {
    [
      ("Mute", Taps { ..self, is_muted: not @is_muted }),
      ("Pause", Taps { ..self, is_paused: true }),
    ]
  }
}

fn expect_shown(tab: BrowserTab, taps: Taps) {
  expect tab.is_visible("Timeline") == taps.is_watching
  if taps.is_watching {
    expect (tab.attribute("4×", "aria-pressed") == "true") == taps.is_fast
  } else {
    expect is_muted(tab) == taps.is_muted
    expect tab.is_visible("The parade is waiting") == taps.is_paused
  }
}

// Fingers 1 to 3 each have a place of their own, which is a call or the picture. At random, each
// goes down and drifts a little, or lifts.
fn shift_fingers(tab: BrowserTab, taps: Taps, edit down: Set<Int>, edit rng: random.Rng) {
  for finger in 1..=3 {
    if rng.below(3) != 0 { continue }
    if down.swap_remove(finger) {
      tab.finger_up(finger: finger)
    } else if not taps.is_paused {
      place = [role(:button, "Pull"), role(:button, "Left"), css("canvas")][finger - 1]
      y = if finger == 3 { 300.0 } else { 10.0 }
      tab.finger_down(place, 20.0, y, finger: finger)
      if finger != 3 or down.is_empty() { tab.finger_move(place, 20.0, y + 30.0, finger: finger) }
      _ = down.add(finger)
    }

    expect_shown(tab, taps)
  }
}

test "each tap on a parade's buttons counts once, whatever other fingers do before, during or after" {
  set_time_limit(5m)
  tab = open_on_phone()
  tab.tap("Miller's Lane")
  wait(1s)
  hold(tab, "up", 1s)
  var rng = random.new(each(0..2)), taps = Taps {}, down = Set<Int>()
  for _ in 0..40 {
    shift_fingers(tab, taps, edit down, edit rng)
    (name, next) = taps.choices()[rng.below(2)]
    tab.finger_down(role(:button, name), 20.0, 20.0, finger: 4)
    shift_fingers(tab, taps, edit down, edit rng)
    calls = pressed(tab)

    // A finger that slides off its button presses nothing.
    if rng.below(5) == 0 {
      tab.finger_move(
        role(:button, name),
        20.0,
        if taps.is_paused { -80.0 } else { 120.0 },
        finger: 4,
      )
    } else {
      taps = next
    }

    tab.finger_up(finger: 4)
    expect_shown(tab, taps)
    expect pressed(tab) == if taps.is_paused { [] } else { calls }

    // The page drops a tap that comes at once on a button that the last one brought up.
    wait(0.6s)
  }
}
