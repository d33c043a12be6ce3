import json
import test_tabs { BrowserTab, TestColor, css, role, wait }
import ./helpers {
  figures, finish, hold, number_in, open_game, run_unguided, saved_ghost, set_off_unguided,
  watch_from_pause,
}
import ./rules/helpers as parades { unguided }

with test_tabs

const old_record =
  `{"mill":{"seconds":75,"scrapes":0,"ribbons":["unscratched","punctual","courteous"]}}`

fn open_with_ghost(saved: Str) -> BrowserTab {
  tab = open_game()
  tab.store(:local, "records", old_record)
  tab.store(:local, "ghost-mill", saved)
  tab.reload()
  tab
}

fn ghosts_on_map(tab: BrowserTab) -> Int { tab.count(css(".route-map .rival")) }

// A strip of the picture over the nearer haulers, once it has been painted afresh.
fn picture_ahead(tab: BrowserTab) -> List<TestColor> {
  wait(0.4s)
  List.filled_by(8, row => {
    tab.color_at(role(:img, "The wagon and its haulers"), 400.0, F64(150 + row * 8))
  })
}

// The colors on a grid over the nearer haulers, who all have one call.
fn colors_on_ropes(tab: BrowserTab) -> List<TestColor> {
  wait(0.4s)
  List.filled_by(150, index => {
    (x, y) = (384 + index % 5 * 8, 90 + index / 5 * 4)
    tab.color_at(role(:img, "The wagon and its haulers"), F64(x), F64(y))
  })
}

fn colorfulness(color: TestColor) -> Int {
  max(color.r, max(color.g, color.b)) - min(color.r, min(color.g, color.b))
}

test "among haulers who have Steady, the ghost shows in grays and gives nobody a call's color" {
  set_time_limit(3m)
  tab = open_with_ghost(json.encode(Ghost(unguided(10))))
  tab.click("Miller's Lane")
  wait(1s)
  hold(tab, "up", 1s)
  wait(14s)
  expect figures(tab, "#time, #near, #far") == ["0:15", "Steady", "Steady"]
  tab.press("escape")
  haunted = colors_on_ropes(tab)
  tab.click("Show the ghost")
  plain = colors_on_ropes(tab)
  for index, color in haunted {
    expect colorfulness(color) <= max(colorfulness(plain[index]), 6)
  }

  expect haunted.count(color => colorfulness(color) < 12) > 50
  expect plain.count(color => colorfulness(color) < 12) < 5
}

test "the ghost goes by the clock, in practice too, but isn't in a replay or on another route" {
  set_time_limit(3m)
  faster = unguided(10)
  tab = open_with_ghost(json.encode(Ghost(faster)))
  tab.click("Miller's Lane")
  wait(3s)
  expect number_in(tab, ".rival", "cy") == -20.0
  hold(tab, "up", 1s)
  wait(12s)
  expect number_in(tab, ".rival", "cy").is_near(faster.wagon_at(13 * 60).center.y, 0.02)
  watch_from_pause(tab)
  tab.type("Timeline", "500")
  expect ghosts_on_map(tab) == 0
  tab.click("Take the ropes")
  wait(2s)
  expect number_in(tab, ".rival", "cy").is_near(faster.wagon_at(500).center.y, 0.02)
  tab.press("escape")
  tab.click("Choose a route")
  tab.click("Chapel Hill")
  expect ghosts_on_map(tab) == 0
}

test "a switch hides the ghost from the picture and the map, and is remembered" {
  set_time_limit(3m)
  tab = open_with_ghost(json.encode(Ghost(unguided(10))))
  tab.click("Miller's Lane")
  hold(tab, "up", 1s)
  wait(12s)
  tab.press("escape")
  haunted = picture_ahead(tab)
  expect ghosts_on_map(tab) == 1
  tab.click("Show the ghost")
  plain = picture_ahead(tab)
  expect ghosts_on_map(tab) == 0 and plain != haunted
  tab.press_in("Show the ghost", "space")
  expect picture_ahead(tab) == haunted

  // The same moment of the replay looks as it does with no ghost.
  tab.click("Watch it back")
  tab.press_in("Timeline", "end")
  expect picture_ahead(tab) == plain
  tab.press("escape")
  tab.click("Show the ghost")
  tab.reload()
  tab.click("Miller's Lane")
  tab.press("escape")
  expect ghosts_on_map(tab) == 0 and not tab.is_checked("Show the ghost")
}

test "a damaged ghost leaves the record as it was, and the route plays with no ghost" {
  set_time_limit(3m)
  whole = json.encode(Ghost(unguided(1)))
  tab = open_with_ghost(whole)
  for damaged in [
    whole.first_bytes(500),
    whole.replace(`"ticks":`, `"ticks":1`),
    whole.replace(`"entries":[`, `"entries":[1,`),
    whole.replace(`"x":0,`, `"x":1e999,`),
  ] {
    tab.store(:local, "ghost-mill", damaged)
    tab.reload()
    expect figures(tab, "nav small")[0] == "Best time 1:15. Fewest scrapes 0."
    tab.click("Miller's Lane")
    hold(tab, "up", 1.6s)
    expect figures(tab, "#time") == ["0:01"] and ghosts_on_map(tab) == 0
  }
}

test "a record from before there were ghosts stays, and a slower parade becomes the ghost" {
  set_time_limit(5m)
  tab = open_game()
  tab.store(:local, "records", old_record)
  tab.reload()
  run_unguided(tab, 1s)
  expect figures(tab, ".streets tr")
    == ["Street Time", "Miller's Lane 38.2 s", "Goose Street 49.4 s", "Barn Road 36.2 s"]
  expect tab.stored(:local, "records") == old_record
  expect saved_ghost(tab) == Ghost(unguided(1))
  expect tab.stored_keys(:local) == ["ghost-mill", "records"]
}

test "a faster parade is told its lead, is listed against the ghost it raced, and takes its place" {
  set_time_limit(8m)
  tab = open_with_ghost(json.encode(Ghost(unguided(1))))
  set_off_unguided(tab, 10s)
  wait(20s)
  expect figures(tab, "h1, .lead") == ["Miller's Lane"]
  wait(1s)
  expect figures(tab, "h1, .lead") == ["Goose Street", "7.9 s ahead of the ghost"]
  watch_from_pause(tab)
  tab.press_in("Timeline", "end")
  expect figures(tab, "h1, .lead") == ["Goose Street"]
  tab.click("Leave")
  tab.click("Carry on")
  wait(4s)
  expect figures(tab, "h1, .lead") == ["Goose Street"]
  wait(46s)
  expect figures(tab, "h1, .lead") == ["Barn Road", "8.0 s ahead of the ghost"]
  finish(tab)
  expect figures(tab, ".ribbons strong") == ["5 scrapes", "1:56 of 1:25", "2 stops"]
  expect figures(tab, ".streets tbody tr") == [
    "Miller's Lane 30.3 s Gained 7.9 s",
    "Goose Street 49.3 s Gained 0.1 s",
    "Barn Road 36.9 s Lost 0.6 s",
  ]
  tab.resize(320, 640)
  expect not tab.overflows_horizontally(css(".results, .listing, td, th, th *"))

  // Raced with a ghost, it went just as it does with none.
  faster = Ghost(unguided(10))
  tab.reload()
  expect saved_ghost(tab) == faster
  run_unguided(tab, 1s)
  expect figures(tab, ".streets tbody tr")[0] == "Miller's Lane 38.2 s Lost 7.9 s"
  expect saved_ghost(tab) == faster
}

test "a faster ghost that another tab saves meanwhile is kept, but isn't the one that's raced" {
  set_time_limit(5m)
  faster = Ghost(unguided(10))
  tab = open_with_ghost(json.encode(Ghost(unguided(1))))
  set_off_unguided(tab, 5s)
  tab.store(:local, "ghost-mill", json.encode(faster), is_heard: false)
  wait(105s)
  finish(tab)
  expect faster.ticks < unguided(5).end() < unguided(1).end()
  expect saved_ghost(tab) == faster
  expect tab.has_text(css(".streets tr", showing: "Miller's Lane"), "Gained")
}

test "a ghost that there's no room for doesn't cost the record" {
  set_time_limit(5m)
  tab = open_game()

  // Chromium has room for five times 2^20 characters.
  tab.store(:local, "clutter", "x".repeat(5 * 1024 * 1024 - 1000))
  run_unguided(tab, 10s)
  expect tab.is_visible("This parade couldn't be saved as your ghost.")
  expect saved_ghost(tab) is none
  tab.reload()
  expect figures(tab, "nav small")[0] == "Best time 1:56. Fewest scrapes 5."
}
