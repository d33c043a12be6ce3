import test_tabs { BrowserTab, css, wait }
import ./helpers { figures, finish, number_in, open_game, set_off_unguided }

with test_tabs

data Disc { center: Vector, radius: F64 }

fn disc_at(tab: BrowserTab, target: Str) -> Disc {
  center = Vector { x: number_in(tab, target, "cx"), y: number_in(tab, target, "cy") }
  Disc { center, radius: number_in(tab, target, "r") }
}

fn points_in(tab: BrowserTab, target: Str) -> List<Vector> {
  (tab.attribute(css(target), "points") else "").split(' ').list().map(pair => {
    (x, y) = pair.cut(',')
    Vector { x: x.to_float() else panic("no x"), y: y?.to_float() else panic("no y") }
  })
}

fn line_at(tab: BrowserTab, target: Str) -> List<Vector> {
  ends = points_in(tab, target)
  List.filled_by(201, step => ends[0].mix(ends[1], F64(step) / 200.0))
}

test "no pin hides any of nine scrapes on Chapel Hill, a stop, or the line of another pin" {
  set_time_limit(8m)
  tab = open_game()
  set_off_unguided(tab, 1s, route: "Chapel Hill")
  wait(228s)
  finish(tab)
  tab.resize(1000, 720)
  expect figures(tab, ".ribbons strong") == ["9 scrapes", "3:50 of 2:30", "2 stops"]
  pins = List.filled_by(9, index => disc_at(tab, "[aria-label='Watch scrape {index + 1}'] circle"))
  track = points_in(tab, ".scrape-map .track")
  var earlier_lines = List<Vector>()
  for index, pin in pins {
    dot = disc_at(tab, ".scrape-map circle:nth-of-type({index + 1}).scrape")
    expect pins.count(other => other.center.distance_to(dot.center) < other.radius + dot.radius)
      == 0
    expect pins.count(other => other.center.distance_to(pin.center) < 2.0 * pin.radius) == 1

    // The paving and the track are the first two lines.
    line = line_at(tab, ".scrape-map polyline:nth-of-type({index + 3}).leader")
    expect line[0].distance_to(dot.center) < 0.1 and line[200].distance_to(pin.center) < 0.1
    expect pins.count(other => line.any(at => at.distance_to(other.center) < other.radius)) == 1

    // It touches no other line, and so passes over no other dot, and its pin is off the track.
    expect earlier_lines.all(point => line.all(at => at.distance_to(point) > 2.2))
    expect track.all(point => point.distance_to(pin.center) > pin.radius + 2.0)
    earlier_lines.extend(line)
  }

  for stop in tab.bounding_boxes(css(".scrape-map .halt")) {
    expect not tab.bounding_boxes(css(".pin circle")).any(pin => pin.overlaps(stop))
  }

  for index, time in figures(tab, ".scrapes td:nth-child(3)") {
    tab.click("Watch scrape {index + 1}")
    expect seconds_in(figures(tab, "#time")[0]) == seconds_in(time) - 10
    tab.press("escape")
  }
}

fn seconds_in(time: Str) -> Int {
  (minutes, seconds) = time.cut(':')
  (minutes.to_int() else panic("no minutes")) * 60 + (seconds?.to_int() else panic("no seconds"))
}
