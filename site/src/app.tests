import test_tabs { css, open_tab, wait }

with test_tabs

test "the water gets darker toward the floor" {
  tab = open_tab("/")
  wait(100ms)
  box = tab.bounding_box(css("canvas"))
  shallow = tab.color_at(css("canvas"), box.width / 2.0, box.height * 0.5)
  deep = tab.color_at(css("canvas"), box.width / 2.0, box.height * 0.85)
  expect shallow.b > shallow.r and deep.b > deep.r and deep.g < shallow.g
}
