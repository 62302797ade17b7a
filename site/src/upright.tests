// What's in sight on a phone that's held upright.
import test_tabs { BrowserTab, css, open_blank_tab, wait }
import ./geometry { Point }
import ./tabs { click_at, notices, pass_ticks, play, status }

with test_tabs

const phones = [(390, 664), (375, 667), (360, 640), (390, 844)]

const lost_in_three = [(0, -1000, -2000), (250, 4450, 0), (300, 4450, 0)]
const won_in_three = [(0, 4450, 0), (602, 1410, -680), (1076, 2310, -1170)]

fn open_phone(address: Str = "/", has_touch: Bool = true) -> BrowserTab {
  tab = open_blank_tab()
  if has_touch { tab.add_touch_screen() }
  tab.set_frame_rate(5)
  tab.resize(360, 640)
  tab.visit(address)
  tab
}

// The windows in which the page has scrolled, or one of `parts` is cut off or covered.
fn hidden_in(tab: BrowserTab, windows: [(Int, Int)], parts: Str) -> List<(Int, Int)> {
  windows.filter(((width, height)) => {
    tab.resize(width, height)
    boxes = tab.bounding_boxes(css(parts))
    covers = if notices(tab).is_empty() { [] } else { tab.bounding_boxes(css(".toast")) }
    tab.bounding_box(css(".app")).y != 0.0
      or tab.bounding_box(css("#hall")).width < 280.0
      or tab.overflows_horizontally(css("html, button"))
      or boxes.any(box => {
        not (box.x >= 0.0 and box.x + box.width <= F64(width))
          or not (box.y >= 0.0 and box.y + box.height <= F64(height))
          or (boxes + covers).count(other => other.overlaps(box)) > 1
      })
  })
}

fn expect_review_in_sight(tab: BrowserTab, windows: [(Int, Int)], leading: [Text]) {
  expect tab.texts(css(".verdict button"))
    == leading + ["Copy link"] + [1, 2, 3].map(knock => "Retry from knock {knock}")
  expect tab.texts(css("[role=tab]")) == ["Family tree", "On the floor", "Slow replay"]
  parts = "#hall, [role=tab], .score [role=status], .score .stars, .verdict button"
  expect hidden_in(tab, windows, parts) == []
}

fn expect_play_in_sight(tab: BrowserTab, windows: [(Int, Int)]) {
  expect tab.texts(css(".bar button"))
    == ["Pause", "Hurry", "Start over", "Take back", "Earlier", "Later"]
  expect hidden_in(tab, windows, ".bar button") == []
}

test "a review opens with the tree, the tabs, the verdict and all its buttons in sight" {
  set_time_limit(5m)
  tab = open_phone()
  is_won = each(true, false)
  play(tab, :charms, if is_won { won_in_three } else { lost_in_three })
  expect status(tab)
    == if is_won { "Swept clean in 3 knocks!" } else { "Out of knocks, with 22 scraps left." }
  expect_review_in_sight(
    tab,
    phones,
    if is_won { ["Next hall", "Try again"] } else { ["Try again"] },
  )
}

test "the six buttons for play are in sight, and clear of the notice after a reload" {
  set_time_limit(120s)
  tab = open_phone()
  click_at(tab, Point { x: 2000, y: 3000 })
  pass_ticks(tab, 100)
  tab.press("p")
  tab.reload()
  wait(400ms)
  expect notices(tab) == ["Carrying on where you left off. ×"]
  expect_play_in_sight(tab, phones)
}
