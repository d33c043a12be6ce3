// The marks that the wagon leaves, and whatever flies through the air. None of these has a state of
// its own: each is worked out from the parade and its clock.
import browser
import ../rules/calls { Call }
import ../rules/parade { Parade }
import ../rules/rope { gang_size, hauler_count }
import ../rules/vector { Vector }
import ../rules/wagon { tick_seconds }
import ./brush { Brush }
import ./camera { Point }
import ./colors
import ./wagon_model

const ribbons: List<Text> = ["#e8432a", "#fff1d0", "#1f9a8e", "#f5bd3a"]
const ink = "#24141c"
const brass = "#ffd21f"
const splinter_ticks = 25
const haulers_between_waves = 12

// A number from 0 to 1 that looks random, and is always the same for the same seed.
fn scatter(seed: Int) -> F64 { (F64(seed) * 12.9898).sin().abs() * 437.585 % 1.0 }

fn seconds(parade: Parade) -> F64 { F64(parade.ticks) * tick_seconds }

// The top of the tower rocks as it rolls, leans out of a turn, and shudders in a scrape.
pub fn sway(parade: Parade) -> Vector {
  cart = parade.wagon()
  is_scraping = parade.scrapes.ongoing(parade.ticks) is not none
  shudder = if is_scraping { (seconds(parade) * 31.0).sin() * 0.16 } else { 0.0 }
  rocking = (parade.station * 0.9).sin() * cart.speed * 0.06
  cart.forward.to_the_right() * (rocking + shudder - cart.spin * cart.speed * 1.1)
}

pub fn paint_tracks(brush: Brush, parade: Parade) {
  recent =
    parade.trail[max(parade.trail.size - 40, 0)..].filter(place => brush.camera.sees(place, 8.0))
  path = recent + [parade.wagon().center]
  for sign in [-1.0, 1.0] {
    var rut = List<Point>()
    for index in 1..path.size {
      along = (path[index] - path[index - 1]).unit()
      if along != Vector {} {
        rut.push(Point { ground: path[index] + along.to_the_right() * (2.2 * sign) })
      }
    }

    brush.line(rut, 0.45, "rgb(90 60 50 / 0.16)")
  }
}

pub fn paint_ribbons(brush: Brush, parade: Parade) {
  cart = parade.wagon()
  top = cart.center + sway(parade) * 0.8
  for index, color in ribbons {
    spread = (F64(index) - 1.5) * 0.3
    points = List.filled_by(9, step => {
      along = F64(step)
      flutter = (along * 0.9 - seconds(parade) * 5.0 + F64(index) * 1.7).sin() * 0.045 * along
      drift = cart.forward.to_the_right() * (spread * (1.0 + along * 0.75) + flutter)
      Point {
        ground: top + drift - cart.forward * (along * cart.speed * 0.06),
        z: wagon_model.height - 2.7 - along * 0.3,
      }
    })

    brush.line(points, 0.16, color)
  }
}

pub fn paint_splinters(brush: Brush, parade: Parade) {
  for scrape in parade.scrapes.all {
    since = parade.ticks - scrape.last_tick
    if since >= splinter_ticks { continue }
    for chip in 0..26 {
      age = (parade.ticks - scrape.first_tick + chip * 7) % splinter_ticks
      if age < since { continue }
      time = F64(age) / F64(splinter_ticks)
      place = scrape.end
        + Vector.at_angle(scatter(chip) * 6.3) * (time * (1.0 + 2.0 * scatter(chip + 50)))
      point = Point { ground: place, z: 2.0 + time * 9.0 * scatter(chip + 90) - time * time * 4.0 }
      if chip % 3 == 0 {
        brush.dot(point, 0.4 + time, "rgb(255 244 220 / {0.6 * (1.0 - time)})")
      } else {
        brush.dot(point, 0.15, if chip % 2 == 0 { "#ffd76a" } else { "#5d3a22" })
      }
    }
  }
}

// A word rides beside the ropes at the front of each call that's still on its way. The trumpeted
// ones are painted last, so that no other word hides them.
pub fn paint_call_fronts(brush: Brush, parade: Parade) {
  line = parade.ropes[parade.ropes.size - 1]
  for is_trumpeted in [false, true] {
    for number in line.relay.heard[hauler_count - 1] + 1..=line.relay.heard[0] {
      if line.relay.trumpeted.has(number) != is_trumpeted { continue }
      front = line.relay.reach(number) - 1
      if is_trumpeted { paint_blast(brush, parade, front) }
      spot = brush.camera.project(Point { ground: line.point_at(front), z: 1.0 })
      call = line.relay.calls[number]
      paint_word(brush.pen, call, is_trumpeted, spot.x + spot.scale * 1.6, spot.y)
    }
  }
}

// Brass waves cross all the ropes, from the hauler at the front backward.
fn paint_blast(brush: Brush, parade: Parade, front: Int) {
  for wave in 0..3 {
    hauler = front - wave * haulers_between_waves
    if hauler < 0 { return }
    left = parade.ropes[0].point_at(hauler)
    right = parade.ropes[parade.ropes.size - 1].point_at(hauler)
    onward = parade.ropes[0].span(hauler / gang_size).unit()
    radius = left.distance_to(right) / 2.0 + 2.0 - F64(wave) * 0.6
    points = List.filled_by(9, step => {
      aside = F64(step) / 4.0 - 1.0
      bow = onward.to_the_right() * aside - onward * (aside * aside * 0.6)
      Point { ground: left.mix(right, 0.5) + bow * radius, z: 1.6 }
    })

    brush.line(points, 0.8, ink)
    brush.line(points, 0.5, brass)
  }
}

fn paint_word(pen: CanvasRenderingContext2D, call: Call, is_trumpeted: Bool, x: F64, y: F64) {
  word = call.words() + "!"
  pen.font = "700 15px Georgia, serif"
  pen.text_baseline = :middle
  pen.begin_path()
  pen.round_rect(x, y - 12.0, pen.measure_text(word).width + 16.0, 24.0, 12.0)
  if is_trumpeted {
    outline(pen, 13.0, ink)
    outline(pen, 10.0, brass)
  }

  pen.fill_style = colors.call_color(call)
  pen.fill()
  outline(pen, 2.0, ink)
  pen.fill_style = ink
  pen.fill_text(word, x + 8.0, y + 1.0)
}

fn outline(pen: CanvasRenderingContext2D, pixels: F64, paint: Str) {
  pen.stroke_style = paint
  pen.line_width = pixels
  pen.stroke()
}
