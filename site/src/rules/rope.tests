import ./helpers { ease, pull }

// A rope that runs east, and is taut apart from one span.
fn rope_slack_at(slack: Int?, short_by: F64 = 0.2) -> Rope {
  var knots = List<Knot>(), x = 0.0
  for gang in 0..=gang_count {
    knots.push(Knot { point: Vector { x }, station: x, offset: 0.0 })
    x += span_length(gang) - if slack == gang { short_by } else { 0.0 }
  }

  Rope(0.0, knots)
}

fn Rope.call_for_ticks(edit self, call: Call, ticks: Int) {
  @give(call)
  for tick in 0..ticks { @pass_tick(tick) }
}

test "the pull builds up as the call travels, and dies away as slowly" {
  var rope = rope_slack_at(none)
  rope.call_for_ticks(pull, 40)
  expect rope.haul() == Haul { along: 400_000 }
  rope.call_for_ticks(pull, 210)
  expect rope.haul() == Haul { along: 2_500_000 }
  rope.call_for_ticks(ease, 100)
  expect rope.haul() == Haul { along: 1_500_000 }
}

test "haulers beyond a slack span add nothing" {
  slack = each(0, 1, 7, 24)
  var rope = rope_slack_at(slack)
  rope.call_for_ticks(Call { effort: :pull, side: :left }, 250)
  expect rope.haul() == Haul { along: slack * 90_000, across: slack * -100_000 }
}

test "a span is taut to within 6 cm of its length" {
  gang = each(0, 1, 24)
  expect rope_slack_at(gang, short_by: 0.059).taut_gangs() == 25
  expect rope_slack_at(gang, short_by: 0.061).taut_gangs() == gang
}

test "winded haulers are weak and pass a call at half speed, until they've rested" {
  var rope = rope_slack_at(none)
  rope.call_for_ticks(pull, 1_800)
  expect rope.haul() == Haul { along: 1_000_000 }
  rope.call_for_ticks(ease, 100)
  expect rope.relay.reach(2) == 50
  rope.call_for_ticks(ease, 900)
  expect rope.arms.all(left => left == arms.fresh)
}

test "a trumpeted call pulls and tires as any other does" {
  var rope = rope_slack_at(none)
  rope.give(pull)
  rope.trumpet()
  rope.call_for_ticks(pull, 40)
  expect rope.haul() == Haul { along: 800_000 }
  expect (rope.arms[0], rope.arms[79], rope.arms[80]) == (10_000 - 40 * 7, 10_000 - 7, 10_000)
}

test "the first hauler stands at the end of the bare rope, and the next is opposite" {
  rope = rope_slack_at(none)
  expect rope.grip(0).distance_to(Vector { x: 10.0, y: -0.25 }) < 0.001
  expect rope.grip(1).distance_to(Vector { x: 10.23, y: 0.3 }) < 0.001
}
