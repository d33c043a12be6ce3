import test_tabs { open_tab, role, wait }

with test_tabs

test "the street is painted up the middle of the picture" {
  tab = open_tab("/")
  tab.resize(1280, 720)
  wait(100ms)
  paving = tab.color_at(role(:img, "The parade"), 640.0, 700.0)
  expect paving.r > paving.g > paving.b > 100
}

test "the wagon stands in the middle of the picture, under its red roofs" {
  tab = open_tab("/")
  tab.resize(1280, 800)
  wait(100ms)
  roof = tab.color_at(role(:img, "The parade"), 610.0, 545.0)
  expect roof.r > 150 and roof.g < 70 and roof.b < 70
}
