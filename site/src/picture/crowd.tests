import ../rules/helpers { is_indoors }
import ./camera { Screen }

test "people are drawn where they stand, apart from onlookers who have stepped indoors" {
  town = Town(:mill)
  var parade = Parade(town)
  while parade.scrapes.all.is_empty() {
    parade.advance(Call { effort: :steady, side: :left }, town)
  }

  // The camera looks straight up the street, so no house is between it and anyone outdoors.
  cart = parade.wagon()
  camera = Camera.behind(cart.center, Vector { y: -1.0 }, Screen { width: 1280.0, height: 720.0 })
  expect haulers(parade).map(person => person.place) == parade.cordon.people[..1_000]

  drawn = onlookers(parade, town, camera).map(person => person.place)
  nearby = parade.cordon.people[1_000..].filter(place => place.distance_to(cart.center) < 20.0)
  expect nearby.any(place => is_indoors(place, town)) and nearby.any(place => drawn.has(place))
  for place in nearby {
    if camera.sees(place, 0.0) { expect drawn.has(place) != is_indoors(place, town) }
  }
}
