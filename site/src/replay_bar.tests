import test_tabs { BrowserTab, css, role, wait }
import ./helpers {
  expect_apart_on_screen, figures, finish, hold, open_game, open_on_phone, run_unguided,
  saved_ghost, set_off_unguided, start_route, watch_from_pause,
}
import ./rules/ghost { Ghost }
import ./rules/helpers as parades { unguided }

with test_tabs

const slider = css(".timeline input")

fn names(tab: BrowserTab, target: Str) -> List<Text> {
  List.filled_by(tab.count(css(target)), index => {
    tab.name_of(css("{target}:nth-child({index + 1})"))
  })
}

// The replay of six seconds of Pull and six of Steady left, stopped at its start.
fn short_replay(tab: BrowserTab) {
  tab.click("The Market Round")
  wait(1s)
  hold(tab, "up", 6s)
  hold(tab, "left", 6s)
  watch_from_pause(tab)
}

test "a finished parade is watched to the line, and Escape returns to the same results" {
  set_time_limit(5m)
  tab = open_game()
  run_unguided(tab, 1s)
  results = tab.screen()
  tab.click("Watch it back")
  expect figures(tab, ".mode, #time, #scrapes") == ["0:00", "0", "Replay"]
  expect names(tab, ".calls span") == ["Pull from 0:00", "Steady from 0:01"]
  expect names(tab, ".marks span") == [
    "Scrape at 0:45",
    "Scrape at 0:51",
    "Scrape at 1:08",
    "Scrape at 1:36",
    "Marshal's stop at 0:51",
    "Marshal's stop at 1:36",
  ]

  // Each mark is as far along the timeline as its moment is through the parade.
  line = tab.bounding_box(css(".calls"))
  for index, mark in tab.bounding_boxes(css(".marks span")) {
    seconds = (mark.x + mark.width / 2.0 - line.x) / line.width * 123.8
    expect seconds.is_near([45.5, 51.5, 68.5, 96.5, 51.5, 96.5][index], 0.6)
  }

  wait(6s)
  hold(tab, "up", 2s)
  expect figures(tab, "#near, #far") == ["Steady", "Steady"]
  tab.type("Timeline", "7300")
  wait(5s)
  expect figures(tab, "#time, #scrapes") == ["2:03", "4"] and tab.is_visible("Play")
  expect tab.is_disabled("Take the ropes")
  tab.press("escape")
  expect tab.screen() == results
}

test "a parade that's watched from its pause carries on as it would have, and counts" {
  set_time_limit(5m)
  tab = open_game()
  set_off_unguided(tab, 1s)
  wait(49s)
  tab.press("escape")
  tab.click("Watch it back")
  wait(5.5s)
  expect figures(tab, "#time, #scrapes") == ["0:05", "0"]
  tab.click("Leave")
  wait(2s)
  expect figures(tab, "#time, #scrapes") == ["0:50", "1"]
  tab.click("Carry on")
  wait(70s)
  finish(tab)
  expect figures(tab, ".ribbons strong") == ["4 scrapes", "2:03 of 1:25", "2 stops"]
  tab.reload()
  expect figures(tab, "nav small")[0] == "Best time 2:03. Fewest scrapes 4."
  expect saved_ghost(tab) == Ghost(unguided(1))
}

test "a replay plays, pauses and runs fast, and the arrows move five seconds up to each end" {
  set_time_limit(2m)
  tab = open_game()
  short_replay(tab)
  var reached = List<Text>()
  for key in ["left", "right", "right", "right", "left", "left", "left"] {
    tab.press(key)
    reached.push(tab.value("Timeline"))
  }

  expect reached == ["0", "300", "600", "720", "420", "120", "0"]
  tab.press_in("Timeline", "space")
  wait(2.5s)
  tab.click("Pause")
  wait(3s)
  expect figures(tab, "#time, #near") == ["0:02", "Pull"]
  tab.click("4×")
  tab.click("Play")
  wait(1.8s)
  expect figures(tab, "#time, #near") == ["0:09", "Steady left"]
  tab.hide()
  tab.show()
  wait(2s)
  expect figures(tab, "#time") == ["0:09"] and tab.is_visible("Play")
}

test "the timeline has each call's color, and is clicked or dragged, even as it plays" {
  set_time_limit(2m)
  tab = open_game()
  short_replay(tab)
  for index, color in ["244, 85, 58", "31, 184, 119"] {
    style = tab.attribute(css(".calls span:nth-child({index + 1})"), "style") else ""
    expect style.contains(color) and style.contains("width: 50%")
  }

  width = tab.bounding_box(slider).width
  tab.click("Play")
  tab.point_at(slider, width * 9.5 / 12.0, 20.0)
  tab.pointer_down()
  expect figures(tab, "#time") == ["0:09"]
  tab.point_at(slider, width * 3.5 / 12.0, -100.0)
  wait(2s)
  expect figures(tab, "#time") == ["0:03"]
  tab.pointer_up()
  wait(2.2s)
  expect figures(tab, "#time") == ["0:05"]
}

test "on a phone, a replay fits without overlapping, and a finger drags its timeline" {
  set_time_limit(2m)
  tab = open_on_phone(320, 640)
  short_replay(tab)
  boxes = tab.bounding_boxes(css("header, .route-map, .ropes, .advice p, .mode, .replay"))
  expect boxes.size == 6 and not tab.overflows_horizontally(css(".replay, .replay .row"))
  expect_apart_on_screen(boxes, 320.0, 640.0)

  width = tab.bounding_box(slider).width
  tab.finger_down(slider, width * 9.5 / 12.0, 20.0)
  expect figures(tab, "#time") == ["0:09"]
  tab.finger_move(slider, width * 3.5 / 12.0, 20.0)
  tab.finger_up()
  expect figures(tab, "#time") == ["0:03"]
  tab.tap("Leave")
  expect tab.is_visible("The parade is waiting")
}

test "there's nothing to watch before the first call" {
  tab = start_route("Miller's Lane")
  tab.press("escape")
  expect tab.is_disabled("Watch it back")
}
