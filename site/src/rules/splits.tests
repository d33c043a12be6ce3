import ./helpers { unguided }

test gain_words {
  0    => "Level"
  -3   => "Level"
  4    => "Gained 0.1 s"
  -4   => "Lost 0.1 s"
  598  => "Gained 10.0 s"
  -597 => "Lost 9.9 s"
}

test lead_words {
  2   => "Level with the ghost"
  90  => "1.5 s ahead of the ghost"
  -90 => "1.5 s behind the ghost"
}

fn listed(finished: Recording, rival: Ghost?) -> List<Text> {
  splits_of(finished, rival).map(split => {
    "{split.street} {in_seconds(split.ticks)}, {split.gain.map(gain_words) else "no ghost"}"
  })
}

test "each street has its time, and its gain or loss if a ghost was raced" {
  set_time_limit(2m)
  (slower, faster) = (unguided(1), unguided(10))
  expect listed(slower, none) == [
    "Miller's Lane 38.2 s, no ghost",
    "Goose Street 49.4 s, no ghost",
    "Barn Road 36.2 s, no ghost",
  ]
  expect listed(faster, Ghost(slower)) == [
    "Miller's Lane 30.3 s, Gained 7.9 s",
    "Goose Street 49.3 s, Gained 0.1 s",
    "Barn Road 36.9 s, Lost 0.6 s",
  ]
  expect splits_of(faster, none).sum(split => split.ticks) == faster.parade.ticks
}

test "the lead is told for four seconds from the tick in which each later street is entered" {
  set_time_limit(2m)
  (rival, whole) = (Ghost(unguided(1)), unguided(10))
  var recording = Recording(whole.town), told = Map<Text, Int>()
  for frame in whole.frames {
    recording.advance(frame.call)
    lead = recent_lead(recording, rival) else continue
    street = whole.town.leg_at(recording.parade.station).name
    told.get_or_insert("{street}: {lead_words(lead)}", 0) += 1
  }

  expect told.keys()
    == ["Goose Street: 7.9 s ahead of the ghost", "Barn Road: 8.0 s ahead of the ghost"]
  expect told.values() == [240, 240]
}
