// What's in sight on a phone that's held upright.
import test_tabs { BrowserTab, css, open_blank_tab, wait }
import ./geometry { Point }
import ./hall { Hall }
import ./link
import ./page_steps { click_at, next_knock, notices, pass_ticks, play, status }
import ./samples { clears_all, loss, misses, played, won_in_three }

with test_tabs

const phones = [(390, 664), (375, 667), (360, 640), (390, 844)]

fn open_phone(address: Str = "/", has_touch: Bool = true) -> BrowserTab {
  tab = open_blank_tab()
  if has_touch { tab.add_touch_screen() }
  tab.set_frame_rate(5)
  tab.resize(360, 640)
  tab.visit(address)
  tab
}

// The windows in which the page has scrolled, or one of `parts` is cut off or covered.
fn hidden_in(tab: BrowserTab, windows: [(Int, Int)], parts: Str) -> List<(Int, Int)> {
  windows.filter(((width, height)) => {
    tab.resize(width, height)
    boxes = tab.bounding_boxes(css(parts))
    covers = if notices(tab).is_empty() { [] } else { tab.bounding_boxes(css(".toast")) }
    tab.bounding_box(css(".app")).y != 0.0
      or tab.bounding_box(css("#hall")).width < 280.0
      or tab.overflows_horizontally(css("html, button"))
      or boxes.any(box => {
        not (box.x >= 0.0 and box.x + box.width <= F64(width))
          or not (box.y >= 0.0 and box.y + box.height <= F64(height))
          or (boxes + covers).count(other => other.overlaps(box)) > 1
      })
  })
}

fn expect_review_in_sight(tab: BrowserTab, windows: [(Int, Int)], leading: [Text]) {
  expect tab.texts(css(".verdict button"))
    == leading + ["Copy link"] + [1, 2, 3].map(knock => "Retry from knock {knock}")
  expect tab.texts(css("[role=tab]")) == ["Family tree", "On the floor", "Slow replay"]
  parts = "#hall, [role=tab], .score [role=status], .score .stars, .verdict button"
  expect hidden_in(tab, windows, parts) == []
}

fn expect_play_in_sight(tab: BrowserTab, windows: [(Int, Int)]) {
  expect tab.texts(css(".bar button"))
    == ["Pause", "Hurry", "Start over", "Take back", "Earlier", "Later"]
  expect hidden_in(tab, windows, ".bar button") == []
}

test "a review opens with the tree, the tabs, the verdict and all its buttons in sight" {
  set_time_limit(5m)
  tab = open_phone()
  is_won = each(true, false)
  play(tab, :charms, if is_won { won_in_three.knocks } else { loss.knocks })
  expect status(tab)
    == if is_won { "Swept clean in 3 knocks!" } else { "Out of knocks, with 22 scraps left." }
  expect_review_in_sight(
    tab,
    phones,
    if is_won { ["Next hall", "Try again"] } else { ["Try again"] },
  )
}

test "the six buttons for play are in sight, and clear of the notice after a reload" {
  set_time_limit(120s)
  tab = open_phone()
  click_at(tab, clears_all)
  pass_ticks(tab, 100)
  tab.press("p")
  tab.reload()
  wait(400ms)
  expect notices(tab) == ["Carrying on where you left off. ×"]
  expect_play_in_sight(tab, phones)
}

// The others are larger phones, and those on both sides of the change of layout in style.css.
const more_phones = phones[..] + [(360, 799), (360, 800), (412, 732), (430, 799), (430, 800)]

test "so does any review, whoever's round it is and however it's shown, on any of these phones" {
  set_time_limit(5m)
  tab = open_phone(address: each(won_in_three, loss).address(), has_touch: each(true, false))
  expect_review_in_sight(tab, more_phones + [(639, 800)], ["Try it yourself"])
  tab.click("Retry from knock 3")
  _ = next_knock(tab)
  wait(6s)
  expect tab.count(css(".borrowed")) == 1
  for mode in ["Family tree", "On the floor", "Slow replay"] {
    tab.click(mode)
    expect_review_in_sight(tab, more_phones + [(639, 800)], ["Try again"])
  }
}

test "no hall's title or description pushes any of that out of sight" {
  set_time_limit(5m)
  tab = open_phone()
  for hall in Hall.all {
    tab.visit("/?sweep={link.write(hall, played(hall, misses))}")
    expect_review_in_sight(tab, phones, ["Try it yourself"])
    tab.click("Try it yourself")
    expect_play_in_sight(tab, phones)
  }
}

test "a review opens in sight even if the page was scrolled during the last chain" {
  set_time_limit(120s)
  tab = open_phone()
  for _ in 0..3 {
    wait(1s)
    click_at(tab, Point { x: 4450 })
  }

  tab.scroll_by(css("h1"), 0.0, 300.0)
  expect tab.bounding_box(css("#hall")).y < 0.0
  wait(3s)
  expect_review_in_sight(tab, [(360, 640)], ["Try again"])
}

test "no pile of notices covers a button for play" {
  set_time_limit(120s)
  tab = open_phone(has_touch: each(true, false))
  tab.press("space")
  tab.store(:local, "progress", "oops")
  tab.visit("/?sweep=damaged")
  wait(400ms)
  expect notices(tab).size == 3
  expect_play_in_sight(tab, more_phones)
}
