const pull = Call { effort: :pull }
const pull_left = Call { effort: :pull, side: :left }
const everyone = [true; 4]

fn obeyed(relay: Relay) -> List<Call> {
  List.filled_by(relay.heard.size, hauler => relay.call_for(hauler))
}

test "a call moves one voice at a time, and the far end keeps to the last one" {
  var relay = Relay(4)
  relay.give(pull)
  expect obeyed(relay) == [at_rest, at_rest, at_rest, at_rest]
  relay.pass_on(everyone)
  relay.pass_on(everyone)
  expect obeyed(relay) == [pull, pull, at_rest, at_rest]
  relay.give(pull_left)
  relay.pass_on(everyone)
  expect obeyed(relay) == [pull_left, pull, pull, at_rest]
  expect relay.bands().map(band => (band.call, band.haulers))
    == [(pull_left, 1), (pull, 2), (at_rest, 1)]
  expect (relay.reach(0), relay.reach(1), relay.reach(2)) == (4, 3, 1)
}

test "calls queue behind a hauler who isn't listening, and go on in order" {
  var relay = Relay(4)
  relay.give(pull)
  relay.give(pull_left)
  for _ in 0..9 { relay.pass_on([true, true, false, true]) }
  expect obeyed(relay) == [pull_left, pull_left, at_rest, at_rest]
  relay.pass_on(everyone)
  expect obeyed(relay) == [pull_left, pull_left, pull, at_rest]
  relay.pass_on(everyone)
  expect obeyed(relay) == [pull_left, pull_left, pull_left, pull]
}

test "the far end acts on every call, in the order given" (given: List<Call>) {
  var relay = Relay(4), expected: List<Call> = [at_rest], seen: List<Call> = [at_rest]
  for call in given {
    relay.give(call)
    if expected.last() != call { expected.push(call) }
  }

  for _ in 0..given.size + 4 {
    relay.pass_on(everyone)
    if seen.last() != relay.call_for(3) { seen.push(relay.call_for(3)) }
  }

  expect seen == expected
}
