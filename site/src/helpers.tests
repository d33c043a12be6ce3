import json
import test_tabs { BoundingBox, BrowserTab, becomes_true, css, open_blank_tab, role, wait }
import ./rules/calls { Call }
import ./rules/ghost { Ghost }
import ./rules/parade { Parade }
import ./rules/town { Town }

// A small window and a low frame rate keep a test quick, and the parade runs just the same.
pub fn open_game(width: Int = 800, height: Int = 500, has_touch: Bool = false) -> BrowserTab {
  tab = open_blank_tab()
  if has_touch { tab.add_touch_screen() }
  tab.resize(width, height)
  tab.set_frame_rate(5)
  tab.visit("/")
  tab
}

pub fn open_on_phone(width: Int = 390, height: Int = 760) -> BrowserTab {
  open_game(width, height, has_touch: true)
}

pub fn start_route(title: Str) -> BrowserTab {
  tab = open_game()
  tab.click(title)
  tab
}

pub fn hold(tab: BrowserTab, key: Str, time: Duration) {
  tab.key_down(key)
  wait(time)
  tab.key_up(key)
}

pub fn pressed(tab: BrowserTab) -> List<Text> {
  tab.texts(css("[aria-label=Calls] [aria-pressed=true]"))
}

// Returns in the frame in which the results come up.
pub fn wait_for_results(tab: BrowserTab, within: Duration = 10s) {
  expect becomes_true(within, () => tab.is_visible("Haul again"))
}

// The results take no press in their first second.
pub fn finish(tab: BrowserTab) {
  wait_for_results(tab, within: 4m)
  wait(1s)
}

pub fn expect_apart_on_screen(boxes: [BoundingBox], width: F64, height: F64) {
  for index, box in boxes {
    expect 0.0 <= box.x and box.x + box.width <= width
    expect 0.0 <= box.y and box.y + box.height <= height
    expect boxes[..index].first_where(other => other.overlaps(box)).map(other => (other, box))
      == none
  }
}

pub fn number_in(tab: BrowserTab, target: Str, name: Str) -> F64 {
  tab.attribute(css(target), name)?.to_float() else panic("{target} has no {name}")
}

// The tooltips that someone sees on going all round the screen with Tab.
pub fn tips_by_keyboard(tab: BrowserTab) -> Set<Text> {
  var seen = Set<Text>()
  for _ in 0..20 {
    tab.press("tab")
    wait(0.4s)
    for tip in tab.texts(role(:tooltip)) { seen.add(tip) }
  }

  seen
}

// A rosette that's been won is left out, since its color and its place say all that its tip does.
pub fn expect_every_tip_by_keyboard(tab: BrowserTab) {
  var reached = 0
  for tip in tips_by_keyboard(tab) { reached += tab.count(css("[data-tip=\"{tip}\"]")) }

  expect reached == tab.count(css("[data-tip]:not(.ribbon.won)"))
}

pub fn figures(tab: BrowserTab, ids: Str) -> List<Text> { tab.texts(css(ids)) }

// Opens the replay of a parade that's under way, and stops it at its start.
pub fn watch_from_pause(tab: BrowserTab) {
  tab.press("escape")
  tab.click("Watch it back")
  tab.click("Pause")
  tab.type("Timeline", "0")
}

pub fn take_ropes_at(tab: BrowserTab, seconds: Int) {
  tab.type("Timeline", "{seconds * 60}")
  tab.click("Take the ropes")
}

// How many of a rope's 250 haulers have each call, from the wagon outward.
pub fn bands(tab: BrowserTab) -> List<F64> {
  widths = tab.bounding_boxes(css(".strip:first-of-type span")).map(box => box.width)
  widths.map(width => (width * 250.0 / widths.sum()).round())
}

// Some seconds of Pull and then no keys, in a window that's quick to paint.
pub fn set_off_unguided(tab: BrowserTab, pulling: Duration, route: Str = "Miller's Lane") {
  tab.resize(400, 400)
  tab.click(route)
  wait(1s)
  hold(tab, "up", pulling)
}

// Miller's Lane in that way, up to its results.
pub fn run_unguided(tab: BrowserTab, pulling: Duration) {
  set_off_unguided(tab, pulling)
  wait(2m)
  finish(tab)
}

fn keys_for(call: Call) -> List<Text> {
  effort: List<Text> = match call.effort {
    :pull => ["up"]
    :steady => []
    :ease => ["down"]
  }

  if call.side == :straight { effort } else { effort + [call.side.name] }
}

// Lets go of some keys and holds others, so as to give a call.
fn change_keys(tab: BrowserTab, edit held: List<Text>, call: Call) {
  keys = keys_for(call)
  for key in held.filter(key => not keys.has(key)) { tab.key_up(key) }
  for key in keys.filter(key => not held.has(key)) { tab.key_down(key) }

  held = keys
}

// Gives the page a call every half second, and gives `parade` the same, until that's over the line.
// The page has to be at the same moment, at four frames a second. With `blast_tick`, Space goes
// down then, and stays down.
pub fn play_home(
  tab: BrowserTab,
  edit parade: Parade,
  town: Town,
  choose_call: fn(Parade) -> Call,
  blast_tick: Int? = none,
) {
  var held = List<Text>()
  while not parade.is_home() {
    call = choose_call(parade)
    change_keys(tab, edit held, call)
    if blast_tick == parade.ticks { tab.key_down("space") }
    wait(0.5s)
    for _ in 0..30 {
      parade.advance(call, town, is_trumpeting: blast_tick == parade.ticks)
    }
  }
}

pub fn saved_ghost(tab: BrowserTab) -> Ghost? {
  json.try_decode<Ghost>(try tab.stored(:local, "ghost-mill"))
}
