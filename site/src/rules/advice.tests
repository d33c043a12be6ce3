import random
import ./calls { Call, Effort }
import ./helpers { ease, pull, steady }
import ./routes { Route }

// Steers on at Steady, which keeps their arms fresh, and returns what's said on reaching a station.
fn said_on_reaching(edit parade: Parade, town: Town, station: F64) -> Text {
  while parade.station < station {
    parade.advance(Call { ..steady, side: old_caller.choose_side(parade, town) }, town)
  }

  advise(parade, town)?.words() else ""
}

// The middles of Chapel Hill's first two corners are 112.2 and 201.6 meters along.
test "the hill and each corner are announced in turn" {
  set_time_limit(2m)
  town = Town(:chapel)
  var parade = Parade(town)
  expect said_on_reaching(edit parade, town, 25.0) == ""
  expect said_on_reaching(edit parade, town, 40.0) == "A hill is coming. Save their arms for it."
  expect said_on_reaching(edit parade, town, 62.5) == "A hill is coming. Save their arms for it."
  expect said_on_reaching(edit parade, town, 63.0) == "Corner to the right in 50 m."
  expect said_on_reaching(edit parade, town, 90.0) == "Corner to the right in 30 m."
  expect said_on_reaching(edit parade, town, 120.0) == "Uphill! This needs a good pull."
  expect said_on_reaching(edit parade, town, 195.0) == "Corner to the left in 10 m."
}

test "a scrape names what's hit, and says to call the other way" {
  town = Town(:market)
  var parade = Parade(town)
  while parade.scrapes.all.is_empty() or parade.marshal.is_halting {
    parade.advance(Call { effort: :steady, side: :left }, town)
  }

  // The odd numbers are on the left, and the fourth of them is just ahead of the start.
  expect advise(parade, town)?.words() == "Scraping house no. 7! Call right."
}

test "a slow beginner who does as they're told gets down Miller's Lane unscratched" {
  set_time_limit(2m)
  town = Town(:mill)
  var effort = each(Effort.steady, Effort.pull)
  var parade = Parade(town), seen = List<Advice?>(), call = Call { effort }
  while not parade.is_home() and parade.ticks < 12_000 {
    seen.push(advise(parade, town))

    // They take two thirds of a second to react.
    noticed = seen[max(seen.size - 40, 0)]
    if noticed is some(:stop_pulling) { effort = :steady }
    call = match noticed {
      some(:call_now(side)) | some(:call_instead_of_ease(side)) => Call { effort, side }
      some(:spent) | some(:resting) => Call { effort: :ease }
      else => Call { effort }
    }

    parade.advance(call, town)
  }

  expect parade.is_home() and parade.scrapes.all.is_empty()
}

// What's said while their arms are spent, if Pull is held all the way. Repeats are left out.
fn said_when_spent(route: Route) -> List<Text> {
  town = Town(route)
  var parade = Parade(town), said = List<Text>()
  while parade.ticks < 60 * 60 {
    parade.advance(pull, town)
    words = advise(parade, town)?.words() else ""
    if parade.arms_percent() < spent_percent and not said.has(words) { said.push(words) }
  }

  said
}

test "a corner and a scrape come before spent arms, which are named in between" {
  set_time_limit(2m)
  expect said_when_spent(:market) == [
    "Corner to the left in 40 m.",
    "Corner to the left in 30 m.",
    "Corner to the left in 20 m.",
    "Corner to the left in 10 m.",
    "Their arms are spent. Hold ↓ Ease to rest them.",
    "Scraping house no. 8! Call left.",
    "Scraping house no. 10! Call left.",
  ]
}

test "the lesson in turning comes before spent arms too, but the hill doesn't" {
  set_time_limit(2m)
  expect said_when_spent(:mill)[2..4] == ["Corner to the right in 20 m.", "Hold → Right now."]
  expect said_when_spent(:chapel).last() == "Their arms are spent. Hold ↓ Ease to rest them."
}

// Gives a call until the clock reaches some second, and returns what's said then.
fn said_after(edit parade: Parade, town: Town, call: Call, until: F64) -> Text {
  while F64(parade.ticks) < until * 60.0 { parade.advance(call, town) }

  advise(parade, town)?.words() else ""
}

test "a corner comes before the news that they're tiring" {
  set_time_limit(2m)
  town = Town(:mill)
  var parade = Parade(town)
  expect said_after(edit parade, town, pull, 13.0)
    == "They're tiring. Let go of Pull, and save some for the corners."
  expect said_after(edit parade, town, pull, 18.0) == "Corner to the right in 40 m."
}

fn said_on_easing(route: Route, from: F64, until: F64) -> Text {
  town = Town(route)
  var parade = Parade(town)
  _ = said_after(edit parade, town, pull, from)
  said_after(edit parade, town, ease, until)
}

test "a corner and a lesson in turning come before arms that are coming back, but a hill doesn't" {
  set_time_limit(2m)
  expect said_on_easing(:market, 10.0, 12.0) == "Their arms are coming back…"
  expect said_on_easing(:market, 18.0, 21.0) == "Corner to the left in 30 m."
  expect said_on_easing(:mill, 22.0, 23.0) == "Let go of Ease, and hold → Right now."
  expect said_on_easing(:chapel, 9.0, 9.0) == "A hill is coming. Save their arms for it."
  expect said_on_easing(:chapel, 9.0, 10.0) == "Their arms are coming back…"
}

test "a lesson in turning says to let go of Ease" {
  set_time_limit(2m)
  town = Town(:mill)
  var parade = Parade(town)
  _ = said_after(edit parade, town, pull, 24.0)
  _ = said_after(edit parade, town, Call { ..pull, side: :right }, 30.5)
  _ = said_after(edit parade, town, pull, 31.0)
  lesson = "Let go of Ease, and hold ← Left now."
  expect said_after(edit parade, town, ease, 36.0) == lesson
  _ = said_after(edit parade, town, ease, 37.0)
  expect said_after(edit parade, town, Call { ..ease, side: :left }, 50.0) == lesson
  expect parade.wagon().speed == 0.0 and parade.arms_percent() == 100
  expect said_after(edit parade, town, Call { ..steady, side: :left }, 56.0) == "Hold → Right now."
  expect (parade.wagon().speed * 3.6).round() == 5.0
}

test "a rested crowd that has stopped is told to set off, before a corner" {
  set_time_limit(2m)
  town = Town(:market)
  var parade = Parade(town)
  _ = said_after(edit parade, town, pull, 18.0)
  expect said_after(edit parade, town, ease, 21.0) == "Corner to the left in 30 m."
  expect said_after(edit parade, town, ease, 48.0) == "Let go of Ease to set off."
  expect said_after(edit parade, town, steady, 49.0) == "Corner to the left in 10 m."
  expect said_on_easing(:mill, 3.0, 23.0) == "Let go of Ease to set off."
}

test "the end of a turn doesn't hide the advice to set off" {
  set_time_limit(2m)
  town = Town(:mill)
  var parade = Parade(town)
  expect said_after(edit parade, town, Call { ..ease, side: :left }, 1.0)
    == "Let go of Ease to set off."
}

test "a wagon that has come to rest against a house is told to set off, after the scrape" {
  set_time_limit(2m)
  town = Town(:mill)
  var parade = Parade(town)
  expect said_after(edit parade, town, Call { ..steady, side: :left }, 54.0)
    == "Scraping house no. 15! Call right."
  expect said_after(edit parade, town, ease, 114.0)
    == "Scraping house no. 17! Call right. Let go of Ease to set off."
}

// The claims leave out a marshal's stop, so it has to end by itself.
test "whoever eases at a marshal's stop is soon told to let go" {
  set_time_limit(6m)
  town = Town(each(Route.all))
  var parade = Parade(town), rng = random.new(each(3..5)), call = pull
  while not parade.marshal.is_halting {
    if parade.is_home() { parade = Parade(town) }
    if parade.ticks % 240 == 0 { call = Call { ..steady, side: Side.all[rng.below(3)] } }
    parade.advance(call, town)
  }

  easing = Call { ..ease, side: Side.all[rng.below(3)] }
  until = F64(parade.seconds()) + 20.0
  expect said_after(edit parade, town, easing, until).contains("Let go of Ease")
}
