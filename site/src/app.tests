import test_tabs { open_tab, role }

with test_tabs

test "the street is painted up the middle of the picture" {
  tab = open_tab("/")
  tab.resize(1280, 720)
  tab.reload()
  paving = tab.color_at(role(:img, "The town"), 640.0, 600.0)
  expect paving.r > paving.g > paving.b > 100
}
