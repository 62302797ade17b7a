import test_tabs { css }
import ./tabs { open_page }

with test_tabs

test "the whole hall shows on a small phone that's held sideways" {
  tab = open_page()
  tab.resize(667, 375)
  hall = tab.bounding_box(css("#hall"))
  expect hall.y >= 0.0 and hall.y + hall.height <= 375.0
}

// These lie on both sides of each change of layout in style.css.
const widths = [320, 390, 568, 639, 640, 671, 672, 844, 1151, 1152, 1280, 1920]
const heights = [280, 320, 375, 480, 511, 512, 664, 800, 1180]

test "in any window, the hall can be seen whole, and no part of the page covers another" {
  set_time_limit(120s)
  tab = open_page(address: each("/", "/?sweep=exams-67b68808_219.-2890.540"))
  if tab.count(css(".verdict")) > 0 { tab.click("Family tree") }
  var faults = List<Text>()
  for width in widths {
    for height in heights {
      tab.resize(width, height)
      hall = tab.bounding_box(css("#hall"))
      if not (200.0 <= hall.height <= F64(height)) { faults.push("{width}×{height}: hall") }
      if tab.overflows_horizontally(css("html")) { faults.push("{width}×{height}: too wide") }
      parts = tab.bounding_boxes(css("h1, .score > *, #hall, .bar > *, .panel"))
      if parts.any(part => parts.count(other => other.overlaps(part)) > 1) {
        faults.push("{width}×{height}: overlap")
      }
    }
  }

  expect faults == []
}
