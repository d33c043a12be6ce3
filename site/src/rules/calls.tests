import ./helpers { pull }

const pull_left = Call { effort: :pull, side: :left }
const everyone = [true; 4]

fn obeyed(relay: Relay) -> List<Call> {
  List.filled_by(relay.heard.size, hauler => relay.call_for(hauler))
}

test "a call moves one voice at a time, and the far end keeps to the last one" {
  var relay = Relay(4)
  relay.give(pull)
  expect obeyed(relay) == [at_rest, at_rest, at_rest, at_rest]
  relay.pass_on(everyone)
  relay.pass_on(everyone)
  expect obeyed(relay) == [pull, pull, at_rest, at_rest]
  relay.give(pull_left)
  relay.pass_on(everyone)
  expect obeyed(relay) == [pull_left, pull, pull, at_rest]
  expect relay.bands().map(band => (band.call, band.haulers))
    == [(pull_left, 1), (pull, 2), (at_rest, 1)]
  expect (relay.reach(0), relay.reach(1), relay.reach(2)) == (4, 3, 1)
}

test "calls queue behind a hauler who isn't listening, and go on in order" {
  var relay = Relay(4)
  relay.give(pull)
  relay.give(pull_left)
  for _ in 0..9 { relay.pass_on([true, true, false, true]) }
  expect obeyed(relay) == [pull_left, pull_left, at_rest, at_rest]
  relay.pass_on(everyone)
  expect obeyed(relay) == [pull_left, pull_left, pull, at_rest]
  relay.pass_on(everyone)
  expect obeyed(relay) == [pull_left, pull_left, pull_left, pull]
}

test "the far end acts on every call, in the order given" (given: List<Call>) {
  var relay = Relay(4), expected: List<Call> = [at_rest], seen: List<Call> = [at_rest]
  for call in given {
    relay.give(call)
    if expected.last() != call { expected.push(call) }
  }

  for _ in 0..given.size + 4 {
    relay.pass_on(everyone)
    if seen.last() != relay.call_for(3) { seen.push(relay.call_for(3)) }
  }

  expect seen == expected
}

test "a trumpeted call moves two voices at a time, and the next call only one" {
  var relay = Relay(7)
  relay.give(pull)
  relay.pass_on([true; 7])
  relay.trumpet()
  relay.pass_on([true; 7])
  expect relay.reach(1) == 3
  relay.give(pull_left)
  relay.pass_on([true; 7])
  expect obeyed(relay) == [pull_left, pull, pull, pull, pull, at_rest, at_rest]
}

test "a trumpeted call doesn't jump over a hauler who isn't listening" {
  var relay = Relay(4)
  relay.give(pull)
  relay.trumpet()
  relay.pass_on([false, true, true, true])
  expect relay.reach(1) == 0
  for _ in 0..3 { relay.pass_on([true, false, true, true]) }
  expect relay.reach(1) == 1
}

test "a trumpeted call that catches up with an earlier one follows a voice behind it" {
  var relay = Relay(8), reaches = List<(Int, Int)>()
  relay.give(pull)
  for _ in 0..3 { relay.pass_on([true; 8]) }
  relay.give(pull_left)
  relay.trumpet()
  for _ in 0..6 {
    relay.pass_on([true; 8])
    reaches.push((relay.reach(2), relay.reach(1)))
  }

  expect reaches == [(2, 4), (4, 5), (5, 6), (6, 7), (7, 8), (8, 8)]
}

type Step = give(Call) | trumpet | pass_on(deaf: u8)

// A slow model, which keeps how many haulers each call has reached, and moves those fronts on.
fn moved_fronts(fronts: [Int], trumpeted: [Int], is_listening: [Bool]) -> List<Int> {
  List.filled_by(fronts.size, number => {
    limit = if number == 0 { is_listening.size } else { fronts[number - 1] }
    var front = fronts[number]
    for _ in 0..if trumpeted.has(number) { 2 } else { 1 } {
      if front < limit and is_listening[front] { front += 1 }
    }

    front
  })
}

test "each call gets as far as in the slow model, with blasts and without" (steps: List<Step>) {
  var relay = Relay(12), fronts: List<Int> = [12], trumpeted = List<Int>()
  for step in steps {
    match step {
      :give(call) => {
        if call != relay.latest() { fronts.push(0) }
        relay.give(call)
      }
      :trumpet => {
        is_of_use = not trumpeted.has(fronts.size - 1) and fronts.last() != 12
        expect relay.can_trumpet(relay.latest()) == is_of_use
        if is_of_use {
          relay.trumpet()
          trumpeted.push(fronts.size - 1)
        }
      }
      :pass_on(deaf) => {
        is_listening = List.filled_by(12, hauler => hauler != deaf % 24)
        relay.pass_on(is_listening)
        fronts = moved_fronts(fronts, trumpeted, is_listening)
      }
    }

    expect List.filled_by(fronts.size, number => relay.reach(number)) == fronts
  }
}
