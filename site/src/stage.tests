import test_tabs { css }
import ./tabs { open_page }

with test_tabs

test "the whole hall shows on a small phone that's held sideways" {
  tab = open_page()
  tab.resize(667, 375)
  hall = tab.bounding_box(css("#hall"))
  expect hall.y >= 0.0 and hall.y + hall.height <= 375.0
}
