import test_tabs { css, open_tab }

with test_tabs

test "the sky is light and the thicket is dark" {
  tab = open_tab("/")
  tab.resize(1280, 720)
  tab.reload()
  expect tab.color_at(css("#stage"), 640.0, 300.0).r > 200
  expect tab.color_at(css("#stage"), 640.0, 715.0).r < 60
}
