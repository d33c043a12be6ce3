import random
import ./routes { Route }
import ./wagon { ticks_per_second }

fn drive_home(edit parade: Parade, town: Town) {
  deadline = parade.ticks + 300 * ticks_per_second
  while not parade.is_home() and parade.ticks < deadline {
    parade.advance(next_call(parade, town), town)
  }
}

test "every route can be finished before the bell, with no scrape and no whistle" {
  set_time_limit(2m)
  town = Town(each(Route.all))
  var parade = Parade(town)
  drive_home(edit parade, town)
  expect parade.ticks < town.route.bell_seconds * ticks_per_second
  expect parade.scrapes.all.is_empty() and parade.marshal.halts.is_empty()
}

test "the corners can't be taken without calling, but the wagon still grinds home" {
  set_time_limit(2m)
  town = Town(:mill)
  var parade = Parade(town)
  while not parade.is_home() and parade.ticks < 200 * ticks_per_second {
    parade.advance(Call { effort: :steady }, town)
  }

  expect parade.is_home() and parade.scrapes.all.size >= 2
}

// These look at the outlines, and don't use the tests that the parade itself goes by.
fn expect_no_harm(parade: Parade, town: Town) {
  outline = parade.wagon().outline()
  for person in parade.cordon.people {
    expect person.distance_to(outline.center()) > 6.0 or outline.clearance(person) > 0.39
  }

  for index, block in town.blocks {
    depth = outline.overlap(block.outline)?.depth else 0.0
    expect depth < 0.1
    expect depth < 0.02 or parade.scrapes.all.any(scrape => scrape.block == index)
  }
}

test "wild calling harms nobody, and never gets the wagon stuck for good" {
  set_time_limit(4m)
  town = Town(each(Route.all))
  var parade = Parade(town), rng = random.new(each(0..3))
  for _ in 0..24 {
    effort = [Effort.ease, Effort.steady, Effort.pull, Effort.pull][rng.below(4)]
    call = Call { effort, side: Side.all[rng.below(3)] }
    for tick in 0..rng.between(1, 600) {
      if not parade.is_home() { parade.advance(call, town) }
      if tick % 10 == 0 { expect_no_harm(parade, town) }
    }
  }

  drive_home(edit parade, town)
  expect parade.is_home()
}
