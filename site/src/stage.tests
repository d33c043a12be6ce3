import test_tabs { BrowserTab, TestColor, role, wait }
import ./helpers { hold, start_route }

with test_tabs

// The colors down a strip of the picture, between two heights.
fn colors_between(tab: BrowserTab, top: Int, bottom: Int) -> List<TestColor> {
  List.filled_by(bottom - top, row => {
    tab.color_at(role(:img, "The wagon and its haulers"), 409.0, F64(top + row))
  })
}

fn has_red(colors: [TestColor]) -> Bool { colors.any(color => color.r > 200 and color.g < 115) }
fn has_blue(colors: [TestColor]) -> Bool { colors.any(color => color.b > color.r + 40) }

fn has_brass(colors: [TestColor]) -> Bool {
  colors.any(color => color.r > 240 and color.g > 195 and color.b < 60)
}

test "the near haulers turn red for Pull while the far ones are still in Ease's blue" {
  set_time_limit(2m)
  tab = start_route("Miller's Lane")
  wait(1s)
  expect has_blue(colors_between(tab, 170, 190)) and not has_red(colors_between(tab, 170, 190))
  hold(tab, "up", 2s)
  expect has_red(colors_between(tab, 170, 190)) and not has_blue(colors_between(tab, 170, 190))
  expect has_blue(colors_between(tab, 70, 90)) and not has_red(colors_between(tab, 70, 90))
}

test "brass waves travel with a trumpeted call, and with no other" {
  set_time_limit(2m)
  tab = start_route("Miller's Lane")
  wait(1s)
  tab.key_down("up")
  wait(1s)
  expect not has_brass(colors_between(tab, 150, 190))
  tab.press("space")
  wait(0.2s)
  expect has_brass(colors_between(tab, 130, 170)) and not has_brass(colors_between(tab, 60, 100))
  tab.key_up("up")
  wait(1s)
  expect has_brass(colors_between(tab, 40, 80)) and not has_brass(colors_between(tab, 130, 190))
}
