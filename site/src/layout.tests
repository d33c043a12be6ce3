// Where the panels and the buttons go, in windows of each shape.
import test_tabs { BrowserTab, css, role, wait }
import ./helpers {
  expect_apart_on_screen, figures, hold, open_game, open_on_phone, take_ropes_at, watch_from_pause,
}
import ./picture/camera { Camera, Point, Screen, Spot }
import ./rules/helpers as parades { unguided }
import ./rules/routes { Route }
import ./rules/town { Town }
import ./rules/vector { Vector }
import ./rules/wagon { Wagon }

with test_tabs

const thumb = 44.0

test "the camera leaves as much room for the title's panel as that takes" {
  expect open_game(1280, 720).bounding_box(css(".title")).width == camera.title_panel_width
}

test "on a phone, the routes and the controls all fit on the screen without overlapping" {
  tab = open_game(390, 780)
  last_route = tab.bounding_box(role(:button, "Chapel Hill"))
  expect last_route.y + last_route.height <= 780.0
  tab.click("Miller's Lane")
  boxes = tab.bounding_boxes(css("header, .route-map, .ropes, .advice p, .pad button"))
  expect boxes.size == 9
  expect_apart_on_screen(boxes, 390.0, 780.0)
}

// The wagon's body, and the ground from each side of it to a wall. `left` and `right` say how far
// those are from its middle.
fn body_and_street(cart: Wagon, left: F64, right: F64) -> List<Point> {
  var points = cart.outline().corners.flat_map(ground => [0.0, 3.4].map(z => Point { ground, z }))
  for ahead in [-4.0, 0.0, 4.0] {
    for step in 0..=10 {
      across = (left + right) * F64(step) / 10.0 - left
      points.push(Point { ground: cart.point_at(ahead, across) })
    }
  }

  points
}

// Whatever lies over the picture, but for the see-through boxes that hold it, covers no spot.
fn expect_uncovered(tab: BrowserTab, spots: [Spot]) {
  for box in tab.bounding_boxes(css("main *:not(canvas, .notices, .advice, .pad, .row)")) {
    covered = spots.first_where(spot => {
      box.x < spot.x < box.x + box.width and box.y < spot.y < box.y + box.height
    })

    expect covered.map(spot => (box, spot)) == none
  }
}

// A parade has seven buttons, and a replay has four and its timeline.
fn expect_all_in_reach(tab: BrowserTab, screen: Screen) {
  controls = tab.bounding_boxes(css("button, input"))
  expect controls.size == if tab.is_visible("Timeline") { 5 } else { 7 }
  expect controls.all(box => box.width >= thumb and box.height >= thumb)
  expect_apart_on_screen(controls, screen.width, screen.height)
  expect figures(tab, "h1, dd, .ropes b").size == 9 and tab.is_visible(css(".route-map"))
  parts =
    "header, .route-map, .ropes, .advice p, .notices p, .pad button, .replay :is(button, input)"
  expect_apart_on_screen(tab.bounding_boxes(css(parts)), screen.width, screen.height)
  expect not tab.overflows_horizontally(css("header, .ropes, .advice p, button"))
}

fn turn_to(tab: BrowserTab, width: Int, height: Int) -> Screen {
  tab.resize(width, height)
  Screen { width: F64(width), height: F64(height) }
}

// The page is at that second of Miller's Lane, after one second of Pull.
fn expect_wagon_seen_at(tab: BrowserTab, seconds: Int) {
  town = Town(:mill)
  parade = unguided(1, until: seconds).parade
  expect figures(tab, "#time") == ["0:{seconds}"]
  half = town.leg_at(parade.station).width / 2.0
  offset = town.street.locate(parade.wagon().center, parade.station).1
  points = body_and_street(parade.wagon(), half + offset, half - offset)
  for (width, height) in [(667, 375), (740, 360), (844, 390), (640, 360)] {
    screen = turn_to(tab, width, height)
    lens = Camera.behind(parade.wagon().center, camera.best_direction(parade), screen)
    expect_uncovered(tab, points.map(point => lens.project(point)))
    expect_all_in_reach(tab, screen)
  }
}

test "on a phone on its side, the wagon and its gap to each wall are seen, in a replay too" {
  set_time_limit(3m)
  tab = open_on_phone()
  tab.tap("Miller's Lane")
  wait(1s)
  hold(tab, "up", 1s)
  wait(25s)
  expect tab.is_visible("Corner to the right in 50 m.")
  expect_wagon_seen_at(tab, 26)
  wait(19s)
  expect_wagon_seen_at(tab, 45)
  watch_from_pause(tab)
  for seconds in [26, 45] {
    tab.type("Timeline", "{seconds * 60}")
    expect_wagon_seen_at(tab, seconds)
  }
}

// Wherever the wagon stands across the widest street, and however the ropes swing the camera.
fn everywhere_in_the_street(screen: Screen) -> List<Spot> {
  widest = Route.all.flat_map(route => route.legs()).map(leg => leg.width).max()
    else panic("there are streets")
  reach = widest - wagon.width / 2.0
  cart = Wagon { center: Vector {}, forward: Vector.at_angle(0.0) }
  var spots = List<Spot>()
  for swing in -5..=5 {
    lens = Camera.behind(cart.center, Vector.at_angle(F64(swing) / 10.0), screen)
    spots.append(body_and_street(cart, reach, reach).map(point => lens.project(point)))
  }

  spots
}

// From 16:9 to 22:9.
fn expect_street_clear_on_every_phone(tab: BrowserTab) {
  for height in 360..=480 by 24 {
    for ninths in [16, 17, 19, 22] {
      screen = turn_to(tab, height * ninths / 9, height)
      expect_uncovered(tab, everywhere_in_the_street(screen))
      expect_all_in_reach(tab, screen)
    }
  }

  _ = turn_to(tab, 640, 360)
}

test "nothing covers the wagon or the street beside it, on any phone on its side" {
  set_time_limit(5m)
  tab = open_on_phone()
  tab.tap("Miller's Lane")
  wait(1s)
  tab.key_down("up")
  wait(13s)

  // This advice takes as many lines as any, and Steady right is the longest name of a call.
  expect tab.is_visible("They're tiring. Let go of Pull, and save some for the corners.")
  expect_street_clear_on_every_phone(tab)
  tab.key_up("up")
  hold(tab, "right", 6s)
  expect figures(tab, "#near, #far") == ["Steady right", "Steady right"]
  expect_street_clear_on_every_phone(tab)
  watch_from_pause(tab)
  tab.type("Timeline", "{13 * 60}")
  expect_street_clear_on_every_phone(tab)
  take_ropes_at(tab, 13)
  expect figures(tab, ".notices p") == ["Practice", "3"]
  expect_street_clear_on_every_phone(tab)
}
