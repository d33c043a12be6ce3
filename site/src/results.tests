import test_tabs { css, wait }
import ./helpers { finish, hold, number_in, start_route }
import ./rules/calls { Call }
import ./rules/parade { Parade, clock_time }
import ./rules/town { Town }

with test_tabs

// The same parade as the page runs for a second of Pull and then no keys, worked out with no page.
fn unguided(town: Town) -> Parade {
  var parade = Parade(town)
  while not parade.is_home() {
    parade.advance(Call { effort: if parade.ticks < 60 { :pull } else { :steady } }, town)
  }

  parade
}

test "an unguided parade ends with each of its scrapes on the map and in the list" {
  set_time_limit(5m)
  town = Town(:mill)
  expected = unguided(town)
  scrapes = expected.scrapes.all
  tab = start_route("Miller's Lane")
  hold(tab, "up", 1s)
  wait(83.6s)
  expect tab.texts(css("#time:not(.late)")) == ["1:24"]
  wait(1s)
  expect tab.texts(css("#time.late")) == ["1:25"]
  finish(tab)

  expect scrapes.size >= 2 and tab.count(css(".scrape-map .scrape")) == scrapes.size
  expect tab.texts(css(".pin")) == List.filled_by(scrapes.size, index => "{index + 1}")
  for index, scrape in scrapes {
    dot = ".scrape-map circle:nth-of-type({index + 1}).scrape"
    expect number_in(tab, dot, "cx").is_near(scrape.start.x, 0.05)
    expect number_in(tab, dot, "cy").is_near(scrape.start.y, 0.05)
    block = town.blocks[scrape.block]
    expect tab.texts(css("tbody tr[aria-rowindex='{index + 2}'] td")) == [
      "{index + 1}",
      "{town.legs[block.leg].name}, {block.name}",
      clock_time(scrape.first_tick / 60),
      (scrape.speed * 3.6).to_fixed(1),
    ]
  }

  track = tab.attribute(css(".scrape-map .track"), "points") else ""
  driven = expected.trail.map(place => "{place.x.to_fixed(1)},{place.y.to_fixed(1)}")
  expect track.starts_with(driven[..driven.size / 2].join(" "))

  halts = expected.marshal.halts.size
  expect halts >= 2 and tab.count(css(".scrape-map .halt")) == halts
  for index, halt in expected.marshal.halts {
    square = ".scrape-map rect:nth-of-type({index + 1}).halt"
    expect (number_in(tab, square, "x") + 2.5).is_near(halt.x, 0.05)
    expect (number_in(tab, square, "y") + 2.5).is_near(halt.y, 0.05)
  }

  expect tab.texts(css(".ribbons strong")) == [
    "{scrapes.size} scrapes",
    "{clock_time(expected.ticks / 60)} of 1:25",
    halts.with_noun("stop", "stops"),
  ]
  expect tab.is_visible("Missed: Not a scratch") and tab.is_visible("Missed: Before the bell")

  tab.click("On to The Market Round")
  wait(1s)
  expect tab.texts(css("h1, #time, #scrapes")) == ["High Street", "0:00", "0"]

  tab.reload()
  record = "Best time {clock_time(expected.ticks / 60)}. Fewest scrapes {scrapes.size}."
  expect tab.texts(css("nav small"))[0] == record
}
