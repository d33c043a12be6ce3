import test_tabs { BrowserTab, css, wait }
import ./helpers { figures, finish, open_game, saved_ghost, set_off_unguided }
import ./rules/helpers as parades { unguided }

with test_tabs

const old_record =
  `{"mill":{"seconds":75,"scrapes":0,"ribbons":["unscratched","punctual","courteous"]}}`

fn run_unguided(tab: BrowserTab, pulling: Duration) {
  set_off_unguided(tab, pulling)
  wait(105s)
  finish(tab)
}

test "a record from before there were ghosts stays, and a slower parade becomes the ghost" {
  set_time_limit(5m)
  tab = open_game()
  tab.store(:local, "records", old_record)
  tab.reload()
  run_unguided(tab, 1s)
  expect tab.stored(:local, "records") == old_record
  expect saved_ghost(tab) == Ghost(unguided(1))
  expect tab.stored_keys(:local) == ["ghost-mill", "records"]
}

test "a ghost that there's no room for doesn't cost the record" {
  set_time_limit(5m)
  tab = open_game()

  // Chromium has room for five times 2^20 characters.
  tab.store(:local, "clutter", "x".repeat(5 * 1024 * 1024 - 1000))
  run_unguided(tab, 10s)
  expect tab.is_visible("This parade couldn't be saved as your ghost.")
  expect saved_ghost(tab) is none
  tab.reload()
  expect figures(tab, "nav small")[0] == "Best time 1:56. Fewest scrapes 5."
}
