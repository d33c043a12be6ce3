import test_tabs { becomes_true, css, role, wait }
import ./helpers { figures, hold, number_in, start_route }

with test_tabs

test "the clock waits for the first call, and stops during a pause" {
  set_time_limit(2m)
  tab = start_route("The Market Round")
  wait(3s)
  expect figures(tab, "h1, #time, #bell, #scrapes") == ["High Street", "0:00", "2:05", "0"]
  expect tab.texts(role(:status)) == ["Hold ↑ Pull to set off."]
  hold(tab, "up", 2.5s)
  tab.click("Pause")
  wait(5s)
  tab.click("Carry on")
  wait(1s)
  expect figures(tab, "#time") == ["0:03"]
  tab.press("escape")
  tab.click("Start again")
  wait(2s)
  expect figures(tab, "#time, #speed, #arms") == ["0:00", "100%", "0 km/h"]
}

test "the strip shows how far each call has gone" {
  set_time_limit(2m)
  tab = start_route("The Market Round")
  hold(tab, "up", 1s)
  tab.key_down("right")
  wait(2s)
  expect figures(tab, "#near, #far") == ["Steady right", "Ease"]

  // A call passes 60 of a rope's 250 haulers in a second.
  widths = tab.bounding_boxes(css(".strip:first-of-type span")).map(box => box.width)
  shares = widths.map(width => (width * 100.0 / widths.sum()).round())
  expect shares == [48.0, 24.0, 28.0]
  wait(2.4s)
  expect figures(tab, "#near, #far") == ["Steady right", "Steady right"]
}

test "pulling wears their arms out, and easing rests them" {
  set_time_limit(3m)
  tab = start_route("Chapel Hill")
  tab.key_down("up")
  wait(10s)

  // The average hauler has pulled for 475 ticks, at 0.07% each.
  expect figures(tab, "#arms, #speed") == ["67%", "18 km/h"]
  wait(10s)
  expect tab.count(css(".arms.spent")) == 1
  expect tab.texts(role(:status)) == ["Corner to the right in 30 m."]
  wait(10s)
  expect tab.texts(role(:status)) == ["Their arms are spent. Hold ↓ Ease to rest them."]
  tab.key_up("up")
  tab.key_down("down")
  wait(20s)
  expect figures(tab, "#arms, #speed") == ["100%", "0 km/h"]
  expect tab.texts(role(:status)) == ["Let go of Ease to set off."]
}

test "the arms' bar goes from green to gold below 70%, and to red below 30%" {
  set_time_limit(2m)
  tab = start_route("The Market Round")
  wait(1s)
  tab.key_down("up")
  for (waited, time, arms, bar) in [
    (9s, "0:09", "71%", ".arms:not(.tiring, .spent)"),
    (1s, "0:10", "67%", ".arms.tiring:not(.spent)"),
    (8s, "0:18", "33%", ".arms.tiring:not(.spent)"),
    (1s, "0:19", "29%", ".arms.spent"),
  ] {
    wait(waited)
    expect figures(tab, "#time, #arms") == [time, arms] and tab.count(css(bar)) == 1
  }
}

test "a turn that isn't needed is to be let go, and then nothing is said" {
  set_time_limit(2m)
  tab = start_route("Miller's Lane")
  wait(1s)
  hold(tab, "left", 1s)
  expect figures(tab, "#time, .advice p")
    == ["0:01", "Let go. The far haulers will finish the turn."]
  wait(0.5s)
  expect figures(tab, "#time, .advice p") == ["0:01"]
}

test "muting is remembered, and the keys still work after a click on it" {
  set_time_limit(2m)
  tab = start_route("Miller's Lane")
  tab.click("Mute")
  hold(tab, "up", 1s)
  expect figures(tab, "#near") == ["Pull"]
  tab.reload()
  tab.click("Miller's Lane")
  expect tab.attribute("Mute", "aria-pressed") == "true"
}

test "a scrape is counted, named, and marked on the small map beside the wagon" {
  set_time_limit(3m)
  tab = start_route("The Market Round")
  tab.key_down("left")
  expect becomes_true(20s, () => tab.has_text(role(:status), "Scraping house no. 7! Call right."))
  expect figures(tab, "#scrapes") == ["1"]

  // High Street is 19 meters wide, and runs north from the map's origin.
  expect number_in(tab, ".route-map .scrape", "cx").is_near(-9.5, 0.1)
  expect -7.0 < number_in(tab, ".route-map .wagon", "cx") < -4.5
  expect -34.0 < number_in(tab, ".route-map .wagon", "cy") < -24.0
}
