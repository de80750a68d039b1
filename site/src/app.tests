import test_tabs { open_tab, role, wait }

with test_tabs

test "the roses are painted where the act has them" {
  tab = open_tab("/")
  wait(100ms)
  stage = role(:img, "The stage")
  scale = tab.bounding_box(stage).width / 1200.0
  rose = tab.color_at(stage, 817.0 * scale, 470.0 * scale)
  expect rose.a == 255 and rose.r > 200 and rose.g < 100
  expect tab.color_at(stage, 383.0 * scale, 470.0 * scale).a == 0
}

test "she falls to just above the stage, and takes the roses with her" {
  tab = open_tab("/")
  tab.set_frame_rate(5)
  stage = role(:img, "The stage")
  scale = tab.bounding_box(stage).width / 1200.0
  tab.click("Let go")
  wait(8s)
  expect tab.color_at(stage, 817.0 * scale, 470.0 * scale).a == 0
  bodice = tab.color_at(stage, 606.0 * scale, 848.0 * scale)
  expect bodice.a == 255 and bodice.g > bodice.r
}
