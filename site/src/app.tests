import test_tabs { css, open_tab }

with test_tabs

test "the floor is drawn in the middle of the canvas, and not in its corner" {
  tab = open_tab("/")
  box = tab.bounding_box(css("#floor"))
  expect tab.color_at(css("#floor"), box.width / 2.0, box.height / 2.0).a == 255
  expect tab.color_at(css("#floor"), 2.0, 2.0).a == 0
}
