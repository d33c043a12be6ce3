// Who is on the screen, what each of them looks like just now, and the ropes that they hold.
import ../rules/calls { Call }
import ../rules/parade { Parade, first_hauler }
import ../rules/rope { Rope, gang_count, hauler_count }
import ../rules/town { Town }
import ../rules/vector { Vector }
import ./brush { Brush }
import ./camera { Camera, Point }
import ./figures { Figure, Stance }

// A hauler who has just heard a call is still shouting it until it has gone this many places on.
const shout_places = 8

const taut_color = "#fff0c2"
const slack_color = "#8a6a42"

pub data Person { place: Vector, figure: Figure }

pub fn haulers(parade: Parade) -> List<Person> {
  var found = List<Person>()
  for index, line in parade.ropes {
    for hauler in 0..hauler_count {
      number = first_hauler(index) + hauler
      heard = line.relay.heard
      is_shouting = heard[hauler] != heard[min(hauler + shout_places, hauler_count - 1)]
      stance = if is_shouting { Stance.shouting } else { gait(parade, number) }
      figure = Figure {
        role: :hauler(line.relay.call_for(hauler)),
        stance,
        variety: number * 7 / 5,
      }

      found.push(Person { place: parade.cordon.people[number], figure })
    }
  }

  found
}

// Feet keep time with the ground that's covered.
fn gait(parade: Parade, number: Int) -> Stance {
  if parade.wagon().speed == 0.0 { return :standing }
  steps = (parade.station * 1.3 + F64(number * 37 % 100) / 50.0).to_int_clamped(0, 100_000)
  if steps % 2 == 0 { :left_foot } else { :right_foot }
}

pub fn onlookers(parade: Parade, town: Town, camera: Camera) -> List<Person> {
  var found = List<Person>()
  for index, onlooker in parade.onlookers {
    place = parade.cordon.people[parade.first_onlooker() + index]
    if not camera.sees(place, 2.0) or is_hidden(place, town, camera) { continue }
    is_cheering =
      (onlooker.station - parade.station).abs() < 30.0 and (parade.ticks / 14 + index * 3) % 7 < 2
    figure = Figure {
      role: if onlooker.is_elder { :elder } else { :onlooker(index) },
      stance: if is_cheering and not onlooker.is_elder { :shouting } else { :standing },
      variety: index / 2,
    }

    found.push(Person { place, figure })
  }

  found
}

// Someone who has stepped back through a wall is indoors. Someone who is close behind one is out of
// sight too, though the order of painting could put them on its roof.
fn is_hidden(place: Vector, town: Town, camera: Camera) -> Bool {
  nearer = place.step_toward(camera.foot, 2.5)
  for block in town.blocks {
    if block.center.distance_to(place) > 12.0 { continue }
    if block.outline.clearance(place) < 0.0 { return true }
    if block.prop is none and block.outline.clearance(nearer) < 0.0 { return true }
  }

  false
}

// A taut span is bright and straight, and a slack one is dull and sags to the ground.
pub fn paint_rope(brush: Brush, line: Rope) {
  for gang in 0..gang_count {
    (start, span) = (line.knots[gang].point, line.span(gang))
    slack = if line.is_taut(gang) { 0.0 } else { min(rope.span_length(gang) - span.length(), 1.0) }
    height = if gang == 0 { 1.6 } else { 0.9 }
    points = List.filled_by(if slack > 0.0 { 9 } else { 2 }, step => {
      share = if slack > 0.0 { F64(step) / 8.0 } else { F64(step) }
      sag = 4.0 * share * (1.0 - share) * slack
      snake = span.unit().to_the_right() * ((share * 9.0 + line.lane).sin() * sag * 0.45)
      Point { ground: start + span * share + snake, z: height + (0.9 - height) * share - sag }
    })

    brush.line(points, 0.3, "#4a3424")
    brush.line(points, 0.19, if line.is_taut(gang) { taut_color } else { slack_color })
  }
}

test "each hauler wears the newest call that has reached them, and the last few are shouting it" {
  town = Town(:mill)
  var parade = Parade(town)
  for _ in 0..100 { parade.advance(Call { effort: :pull, side: :left }, town) }

  shown = haulers(parade).map(person => person.figure)
  expect shown.count(figure => figure.role == :hauler(Call { effort: :pull, side: :left })) == 400
  expect shown.count(figure => figure.role == :hauler(Call { effort: :ease })) == 600
  expect (shown[349].stance, shown[350].role) == (:shouting, :hauler(Call { effort: :ease }))
}
