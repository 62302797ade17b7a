// Helpers for the tests that open the page.
import test_tabs { BrowserTab, TestColor, css, open_blank_tab }
import ./geometry { Point }

pub fn open_page(address: Str = "/") -> BrowserTab {
  tab = open_blank_tab()
  tab.set_frame_rate(5)
  tab.visit(address)
  tab
}

// The canvas is 10,000 of the hall's units across.
fn pixel_of(tab: BrowserTab, place: Point) -> (F64, F64) {
  scale = tab.bounding_box(css("#hall")).width / 10_000.0
  (F64(place.x + 5000) * scale, F64(place.y + 5000) * scale)
}

pub fn color_at(tab: BrowserTab, place: Point) -> TestColor {
  (x, y) = pixel_of(tab, place)
  tab.color_at(css("#hall"), x, y)
}
