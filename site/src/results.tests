import json
import test_tabs { BrowserTab, becomes_true, css, role, wait }
import ./helpers {
  expect_every_tip_by_keyboard, figures, finish, hold, number_in, open_game, play_home,
  run_unguided, saved_ghost, set_off_unguided, start_route,
}
import ./rules/calls { Call }
import ./rules/helpers as parades { unguided }
import ./rules/old_caller
import ./rules/parade { Parade, clock_time }
import ./rules/records { Best, Records }
import ./rules/report { Ribbon }
import ./rules/town { Town }

with test_tabs

const swerve = Call { effort: :pull, side: :left }

test "an unguided parade ends with each of its scrapes on the map and in the list" {
  set_time_limit(5m)
  town = Town(:mill)
  expected = unguided(1).parade
  scrapes = expected.scrapes.all
  tab = start_route("Miller's Lane")
  hold(tab, "up", 1s)
  wait(83.6s)
  expect tab.texts(css("#time:not(.late)")) == ["1:24"]
  wait(1s)
  expect tab.texts(css("#time.late")) == ["1:25"]
  finish(tab)

  expect scrapes.size >= 2 and tab.count(css(".scrape-map .scrape")) == scrapes.size
  expect tab.texts(css(".pin")) == List.filled_by(scrapes.size, index => "{index + 1}")
  for index, scrape in scrapes {
    dot = ".scrape-map circle:nth-of-type({index + 1}).scrape"
    expect number_in(tab, dot, "cx").is_near(scrape.start.x, 0.05)
    expect number_in(tab, dot, "cy").is_near(scrape.start.y, 0.05)
    block = town.blocks[scrape.block]
    expect tab.texts(css(".scrapes tbody tr[aria-rowindex='{index + 2}'] td")) == [
      "{index + 1}",
      "{town.legs[block.leg].name}, {block.name}",
      clock_time(scrape.first_tick / 60),
      (scrape.speed * 3.6).to_fixed(1),
    ]
  }

  track = tab.attribute(css(".scrape-map .track"), "points") else ""
  driven = expected.trail.map(place => "{place.x.to_fixed(1)},{place.y.to_fixed(1)}")
  expect track.starts_with(driven[..driven.size / 2].join(" "))

  halts = expected.marshal.halts.size
  expect halts >= 2 and tab.count(css(".scrape-map .halt")) == halts
  for index, halt in expected.marshal.halts {
    square = ".scrape-map rect:nth-of-type({index + 1}).halt"
    expect (number_in(tab, square, "x") + 2.5).is_near(halt.x, 0.05)
    expect (number_in(tab, square, "y") + 2.5).is_near(halt.y, 0.05)
  }

  expect tab.texts(css(".ribbons strong")) == [
    "{scrapes.size} scrapes",
    "{clock_time(expected.ticks / 60)} of 1:25",
    halts.with_noun("stop", "stops"),
  ]
  expect tab.is_visible("Missed: Not a scratch") and tab.is_visible("Missed: Before the bell")
  expect_every_tip_by_keyboard(tab)
  expect not tab.has_text(css(".scrapes"), "Scroll")

  tab.click("On to The Market Round")
  wait(1s)
  expect tab.texts(css("h1, #time, #scrapes")) == ["High Street", "0:00", "0"]

  tab.reload()
  record = "Best time {clock_time(expected.ticks / 60)}. Fewest scrapes {scrapes.size}."
  expect tab.texts(css("nav small"))[0] == record
}

test "a long list says that it scrolls, and on a phone it's whole and comes before the buttons" {
  set_time_limit(5m)
  tab = open_game(400, 300)
  tab.click("Miller's Lane")
  hold(tab, "left", 26s)
  wait(2m)
  finish(tab)
  tab.resize(360, 740)
  expect tab.has_text(css(".scrapes"), "Scroll for all 8 ↓")
  tab.scroll_by(css(".ribbons"), 0.0, 2000.0)
  wait(1s)
  (list, buttons) = (tab.bounding_box(css(".scrapes")), tab.bounding_box(css("footer")))
  expect list.y + list.height <= buttons.y and buttons.y + buttons.height <= 740.0
  expect not tab.overflows_horizontally(css(".results, .listing, td, th, th *"))
  for part in tab.bounding_boxes(css(".scrapes :is(thead, tbody)")) {
    expect part.x == list.x and part.width == list.width
  }

  tab.scroll_by(css(".scrapes .listing"), 0.0, 2000.0)
  wait(1s)
  last = tab.bounding_box(css(".scrapes tr", showing: "Barn Road"))
  expect last.y + last.height <= list.y + list.height + 1.0
}

test "a scrape's pin or row opens the replay ten seconds before it" {
  set_time_limit(5m)
  tab = open_game()
  run_unguided(tab, 1s)
  tab.resize(390, 780)
  (pin, row) = ("Watch scrape 3", "Goose Street, the flour cart")
  for way in 0..6 {
    match way {
      0 => tab.click(pin)
      1 => tab.tap(pin)
      2 => tab.press_in(pin, "enter")
      3 => tab.press_in(pin, "space")
      4 => tab.press_in(row, "enter")
      else => {
        // Anywhere in the row will do.
        tab.point_at(css(".scrapes tr", showing: row), 20.0, 10.0)
        tab.pointer_down()
        tab.pointer_up()
      }
    }

    expect figures(tab, "#time, #scrapes") == ["0:58", "2"] and tab.is_visible("Pause")
    tab.press("escape")
  }

  tab.click(row)
  expect becomes_true(11s, () => figures(tab, "#scrapes") == ["3"])
  expect figures(tab, "#time") == ["1:08"]
  tab.press_in("Timeline", "end")
  expect figures(tab, "#time") == ["2:03"] and tab.count(css(".route-map .scrape")) == 4
  tab.type("Timeline", "2400")
  expect figures(tab, "#time, #scrapes") == ["0:40", "0"]
  expect tab.count(css(".route-map .scrape")) == 0
}

// Plays Miller's Lane as the old caller would, until a late swerve at the crowd beyond the finish.
// Returns the same parade, worked out with no page, just after it has crossed the line. With
// `blast_tick`, Space goes down then, and stays down.
fn swerve_home(tab: BrowserTab, blast_tick: Int? = none) -> Parade {
  town = Town(:mill)
  var parade = Parade(town)
  tab.set_frame_rate(4)
  tab.click("Miller's Lane")
  wait(1s)
  play_home(tab, edit parade, town, now => {
    if now.ticks < 70 * 60 { old_caller.next_call(now, town) } else { swerve }
  }, blast_tick: blast_tick)

  expect tab.texts(role(:status)) == ["Harvest home!"]
  expect parade.scrapes.all.is_empty() and parade.marshal.halts.is_empty()
  parade
}

test "a marshal's stop beyond the finish line costs no ribbon" {
  set_time_limit(5m)
  tab = open_game(500, 320)
  var parade = swerve_home(tab)
  town = Town(:mill)
  for _ in 0..90 { parade.advance(swerve, town) }

  expect parade.marshal.halts.size == 1
  finish(tab)
  expect tab.texts(css(".ribbons .won strong"))
    == ["0 scrapes", "{clock_time(parade.seconds())} of 1:25", "0 stops"]
}

test "a parade that's left as soon as it's home keeps its record" {
  set_time_limit(5m)
  tab = open_game(500, 320)
  parade = swerve_home(tab)

  // It's already saved, so no way of leaving can lose it.
  saved = json.decode<Records>(tab.stored(:local, "records") else "\{}")
  expect saved.mill == Best { seconds: parade.seconds(), scrapes: 0, ribbons: Ribbon.all }
  expect saved_ghost(tab)?.ticks == parade.finish_tick
  tab.press("escape")
  tab.click("Choose a route")
  expect tab.texts(css("nav small"))[0]
    == "Best time {clock_time(parade.seconds())}. Fewest scrapes 0."
  expect tab.count(css("nav .won")) == 3
}

test "a parade with a blast wins as any other does, and a Space that's still down presses nothing" {
  set_time_limit(5m)
  tab = open_game(500, 320)
  parade = swerve_home(tab, blast_tick: 60)
  expect parade.blasts_left == 2 and figures(tab, "#blasts") == ["2"]
  finish(tab)
  tab.key_repeat("space")
  tab.key_up("space")
  expect tab.count(css(".ribbons .won")) == 3
  saved = json.decode<Records>(tab.stored(:local, "records") else "\{}")
  expect saved.mill == Best { seconds: parade.seconds(), scrapes: 0, ribbons: Ribbon.all }
  expect saved_ghost(tab)?.ticks == parade.finish_tick
  tab.press("space")
  expect figures(tab, "#time, #blasts") == ["0:00", "3"]
}

test "the scrapes sort by speed, and a row that has moved still opens its own scrape" {
  set_time_limit(5m)
  tab = open_game()
  run_unguided(tab, 1s)
  tab.resize(1000, 720)
  expect tab.is_visible("Miller's Lane. The carpenter will eat well this winter.")
  tab.click(css("th button", showing: "km/h"))
  expect figures(tab, ".scrapes td:nth-child(1)") == ["2", "4", "1", "3"]
  expect figures(tab, ".scrapes td:nth-child(4)") == ["2.4", "7.4", "8.8", "10.5"]
  tab.click(css(".scrapes tr[aria-rowindex='2'] button"))
  expect figures(tab, "#time, .mode") == ["0:41", "Replay"]
}

test "the last route leads on to no other, and its ghost is its own" {
  set_time_limit(8m)
  tab = open_game()
  set_off_unguided(tab, 1s, route: "Chapel Hill")
  wait(228s)
  finish(tab)
  expect tab.is_visible("Chapel Hill. The streets are a little wider than they were.")
  expect figures(tab, "footer button") == ["Haul again", "Watch it back", "Choose a route"]
  for (route, ghosts_on_map) in [("Chapel Hill", 1), ("The Market Round", 0)] {
    tab.reload()
    tab.click(route)
    expect tab.count(css(".route-map .rival")) == ghosts_on_map
  }
}
