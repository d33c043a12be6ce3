import test_tabs { css, role, wait }
import ./helpers { expect_every_tip_by_keyboard, open_game, tips_by_keyboard }
import ./rules/report { Ribbon }

with test_tabs

test "each route shows its own record and ribbons" {
  tab = open_game()
  expect tab.count(css(".ribbon")) == 9 and tab.count(css(".ribbon.won")) == 0
  tab.store(:local, "records", `{"market":{"seconds":121,"scrapes":1,"ribbons":["punctual"]}}`)
  expect tab.texts(css("nav small")) == [
    "Two wide bends, to learn the ropes.",
    "Best time 2:01. Fewest scrapes 1.",
    "A long climb, tight turns and the old gate.",
  ]
  tab.hover(css("button:nth-child(2) .won"))
  wait(1s)
  expect tab.texts(role(:tooltip)) == ["Won: Before the bell"]
}

test "the trumpet is explained, and the whole title still fits the screen" {
  (width, height) = each((1280, 720), (390, 780), (844, 390))
  tab = open_game(width, height)
  expect tab.has_text(
    css(".aside"),
    "Space or Trumpet doubles a call's speed, three times a parade.",
  )
  legend = tab.bounding_box(css(".legend"))
  expect legend.y + legend.height <= F64(height)
}

test "records that can't be read don't stop the game" {
  set_time_limit(2m)
  tab = open_game()
  tab.store(:local, "records", `{"mill":7`)
  tab.reload()
  tab.click("Miller's Lane")
  expect tab.is_visible("Hold ↑ Pull to set off.")
}

test "the keyboard can find out what each ribbon is for" {
  set_time_limit(2m)
  seen = tips_by_keyboard(open_game())
  for ribbon in Ribbon.all { expect seen.has(ribbon.condition) }
}

test "the keyboard reaches every tooltip on the title" {
  set_time_limit(2m)
  expect_every_tip_by_keyboard(open_game())
}
