// The time spent in each street, and how that compares with the ghost's.
import fields
import ./ghost { Ghost }
import ./recording { Recording }
import ./wagon { ticks_per_second }

// How long the player is told their lead for, on entering a street.
const notice_ticks = 4 * ticks_per_second

// The nearest number of tenths of a second, where a half rounds down.
fn tenths(ticks: Int) -> Int {
  (ticks.abs() * 10 - ticks_per_second / 2).ceil_div(ticks_per_second)
}

// This leaves off any sign.
pub fn in_seconds(ticks: Int) -> Text { "{tenths(ticks) / 10}.{tenths(ticks) % 10} s" }

// `gain` is how many fewer ticks the street took than the ghost did, if one was raced.
pub data Split { street: Text, ticks: Int, gain: Int? }
pub Split is fields.Fields

fn time_in(leg: Int, entry_ticks: [Int], finish: Int) -> Int {
  (if leg == entry_ticks.size { finish } else { entry_ticks[leg] })
    - if leg == 0 { 0 } else { entry_ticks[leg - 1] }
}

// A street's time runs from first entering it to first entering the next, or to the finish line.
pub fn splits_of(finished: Recording, rival: Ghost?) -> List<Split> {
  entry_ticks = finished.entry_ticks()
  List.filled_by(entry_ticks.size + 1, leg => {
    ticks = time_in(leg, entry_ticks, finished.end())
    gain = rival.map(raced => time_in(leg, raced.entry_ticks, raced.ticks) - ticks)
    Split { street: finished.town.legs[leg].name, ticks, gain }
  })
}

pub fn gain_words(gain: Int) -> Text {
  if tenths(gain) == 0 { return "Level" }
  if gain > 0 { "Gained {in_seconds(gain)}" } else { "Lost {in_seconds(gain)}" }
}

// How many ticks before the ghost the wagon got to its street, if it has only just got there.
pub fn recent_lead(recording: Recording, rival: Ghost) -> Int? {
  entry_ticks = recording.entry_ticks()
  entered = try entry_ticks.last()
  if recording.parade.ticks - entered >= notice_ticks { return none }
  rival.entry_ticks[entry_ticks.size - 1] - entered
}

pub fn lead_words(lead: Int) -> Text {
  if tenths(lead) == 0 { return "Level with the ghost" }
  if lead > 0 {
    "{in_seconds(lead)} ahead of the ghost"
  } else {
    "{in_seconds(lead)} behind the ghost"
  }
}
