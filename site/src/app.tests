import test_tabs { wait }
import ./geometry { Point }
import ./hall { Hall }
import ./tabs { color_at, open_page }

with test_tabs

test "the scraps are drawn where their paths have taken them" {
  tab = open_page()
  wait(3s)
  for scrap in Hall.charms.scraps() { expect color_at(tab, scrap.drift.at(170)).a == 255 }
  expect color_at(tab, Point { x: 4400 }).a == 0
}
