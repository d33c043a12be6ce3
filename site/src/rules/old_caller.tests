import ./helpers { drive_home }
import ./routes { Route }
import ./wagon { ticks_per_second }

test "every route can be finished before the bell, with no scrape and no whistle" {
  set_time_limit(2m)
  town = Town(each(Route.all))
  var parade = Parade(town)
  drive_home(edit parade, town)
  expect parade.ticks < town.route.bell_seconds * ticks_per_second
  expect parade.scrapes.all.is_empty() and parade.marshal.halts.is_empty()
}
