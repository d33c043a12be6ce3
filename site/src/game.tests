import test_tabs { BrowserTab, TestColor, css, role, wait }
import ./helpers {
  bands, figures, finish, hold, open_game, play_home, pressed, run_unguided, set_off_unguided,
  start_route, take_ropes_at, watch_from_pause,
}
import ./rules/helpers as parades { unguided }
import ./rules/parade { Parade, clock_time }

with test_tabs

fn all_saved(tab: BrowserTab) -> List<(Text, Text?)> {
  tab.stored_keys(:local).map(key => (key, tab.stored(:local, key)))
}

test "the ropes are taken after a count of three, with a key that was held through it" {
  set_time_limit(2m)
  tab = start_route("The Market Round")
  wait(1s)
  hold(tab, "up", 10s)
  hold(tab, "down", 2s)
  watch_from_pause(tab)
  take_ropes_at(tab, 12)
  tab.key_down("left")
  wait(0.4s)
  for count in ["3", "2", "1"] {
    expect figures(tab, "#time, .mode, .count, #arms") == ["0:12", "Practice", count, "67%"]
    expect bands(tab) == [120.0, 130.0] and pressed(tab) == ["Left"]
    wait(1s)
  }

  wait(0.6s)
  expect figures(tab, "#time, .mode, .count, #near, #far")
    == ["0:13", "Practice", "Steady left", "Pull"]
  expect bands(tab) == [60.0, 120.0, 70.0]
}

test "a pause holds the count, practice can be taken over in turn, and starting again ends it" {
  set_time_limit(2m)
  tab = start_route("The Market Round")
  hold(tab, "up", 6s)
  watch_from_pause(tab)
  take_ropes_at(tab, 4)
  wait(1.6s)
  tab.press("escape")
  wait(5s)
  tab.click("Carry on")
  expect figures(tab, "#time, .count") == ["0:04", "2"]
  watch_from_pause(tab)
  expect figures(tab, ".mode, .count") == ["Replay"] and tab.attribute("Timeline", "max") == "240"
  take_ropes_at(tab, 0)
  expect figures(tab, "#time, .mode, .count") == ["0:00", "Practice", "3"]
  tab.press("escape")
  tab.click("Start again")
  hold(tab, "up", 1.6s)
  expect figures(tab, "#time, .mode, .count") == ["0:01"]
}

test "practice that gives the same calls ends the same way, and says that it was practice" {
  set_time_limit(5m)
  tab = open_game()
  run_unguided(tab, 1s)
  scrapes = figures(tab, ".scrapes td")
  expect tab.count(css(".caveat")) == 0
  tab.click("Watch it back")
  take_ropes_at(tab, 52)
  wait(3.4s)
  expect tab.texts(role(:status)) == ["The marshal has stopped you until the way is clear."]
  wait(70s)
  finish(tab)
  expect figures(tab, ".ribbons strong") == ["4 scrapes", "2:03 of 1:25", "2 stops"]
  expect figures(tab, ".scrapes td") == scrapes
  expect tab.is_visible("This was practice, so it wins no ribbon and isn't saved.")
  tab.click("Haul again")
  expect figures(tab, "#time, .mode, .count") == ["0:00"]
}

// Takes the ropes at 0:20 of a second of Pull, and gives the old caller's calls from there.
fn steer_home(tab: BrowserTab) -> Parade {
  lane = Town(:mill)
  var parade = copy unguided(1, until: 20).parade
  tab.set_frame_rate(4)
  take_ropes_at(tab, 20)
  wait(3s)
  play_home(tab, edit parade, lane, now => old_caller.next_call(now, lane))
  parade
}

test "clean practice has a clean map of the whole way, but wins nothing and saves nothing" {
  set_time_limit(5m)
  tab = open_game()
  run_unguided(tab, 1s)
  before = all_saved(tab)
  expect before.map(item => item.0) == ["ghost-mill", "records"]
  tab.click("Watch it back")
  parade = steer_home(tab)
  finish(tab)
  expect parade.seconds() < 85
  expect figures(tab, ".ribbons strong")
    == ["0 scrapes", "{clock_time(parade.seconds())} of 1:25", "0 stops"]
  expect tab.count(css(".scrape-map .scrape, .ribbons .won")) == 0
  track = tab.attribute(css(".scrape-map .track"), "points") else ""
  driven = parade.trail[..200].map(place => "{place.x.to_fixed(1)},{place.y.to_fixed(1)}")
  expect driven[0] == "0.0,-20.0" and track.starts_with(driven.join(" "))
  expect all_saved(tab) == before
  tab.reload()
  expect figures(tab, "nav small")[0] == "Best time 2:03. Fewest scrapes 4."
  expect tab.count(css("nav .won")) == 0
}

test "a button that was still held when the results came up isn't held in practice" {
  set_time_limit(5m)
  tab = open_game()
  set_off_unguided(tab, 10s)
  wait(105.6s)
  tab.finger_down(role(:button, "Ease"), 20.0, 20.0)
  tab.finger_down(role(:button, "Left"), 20.0, 20.0, finger: 2)
  expect pressed(tab) == ["Left", "Ease"]

  // A finger that lifts is heard, though its button has gone.
  wait(1.4s)
  expect tab.texts(role(:status)) == ["Harvest home!"] and figures(tab, "#near") == ["Ease left"]
  tab.finger_up(finger: 2)
  wait(0.2s)
  expect figures(tab, "#near") == ["Ease"]
  finish(tab)
  tab.finger_up()
  tab.click("Watch it back")
  take_ropes_at(tab, 20)
  expect pressed(tab) == []
}

test "a parade that's paused and watched beyond the line still comes to its results" {
  set_time_limit(5m)
  tab = open_game()
  set_off_unguided(tab, 1s)
  wait(123s)
  expect tab.texts(role(:status)) == ["Harvest home!"]
  tab.press("escape")
  wait(3s)
  expect tab.is_visible("The parade is waiting")
  tab.click("Watch it back")
  wait(3s)
  tab.press("escape")
  tab.click("Carry on")
  wait(2s)
  expect figures(tab, ".ribbons strong") == ["4 scrapes", "2:03 of 1:25", "2 stops"]
}

// The colors along a line across the picture, where the title leaves it clear.
fn picture_behind_title(tab: BrowserTab) -> List<TestColor> {
  List.filled_by(30, column => tab.color_at(css("canvas"), F64(490 + column * 10), 300.0))
}

test "reduced motion stills the picture behind the title, but not a parade" {
  set_time_limit(2m)
  is_reduced = each(true, false)
  tab = open_game()
  tab.set_reduced_motion(is_reduced)
  wait(1s)
  before = picture_behind_title(tab)
  wait(10s)
  expect (picture_behind_title(tab) == before) == is_reduced
  tab.click("Miller's Lane")
  wait(1s)
  hold(tab, "up", 5s)
  expect figures(tab, "#time, #arms, #speed") == ["0:05", "88%", "9 km/h"]
}
