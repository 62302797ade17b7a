import test_tabs { BrowserTab, css, open_blank_tab, wait }
import ./geometry { Point }
import ./page_steps { click_at, copied_sweep, next_knock, open_page, play }
import ./samples { loss, quick_win, won_in_three }

with test_tabs

test "the whole hall shows on a small phone that's held sideways" {
  tab = open_page()
  tab.resize(667, 375)
  hall = tab.bounding_box(css("#hall"))
  expect hall.y >= 0.0 and hall.y + hall.height <= 375.0
}

test "the hall and its six buttons are wholly in sight on a phone, either way up, and on a laptop" {
  set_time_limit(120s)
  (width, height) = each((844, 390), (390, 800), (667, 375), (1024, 768), (1152, 512), (1280, 800))
  tab = open_blank_tab()
  if each(true, false) { tab.add_touch_screen() }
  tab.set_frame_rate(5)
  tab.resize(width, height)

  // A borrowed round that has been taken back has the most to say.
  tab.visit(quick_win.address())
  tab.click("Retry from knock 1")
  tab.scroll_by(css("#hall"), 0.0, -2000.0)
  expect tab.bounding_box(css(".app")).y == 0.0
  expect tab.texts(css(".bar button"))
    == ["Pause", "Hurry", "Start over", "Take back", "Earlier", "Later"]
  for box in tab.bounding_boxes(css("#hall, .bar button, .borrowed, .last-try")) {
    expect box.x >= 0.0 and box.x + box.width <= F64(width)
    expect box.y >= 0.0 and box.y + box.height <= F64(height)
  }
}

fn open_sideways(address: Str, has_touch: Bool) -> BrowserTab {
  tab = open_blank_tab()
  if has_touch { tab.add_touch_screen() }
  tab.set_frame_rate(5)
  tab.resize(844, 390)
  tab.visit(address)
  tab
}

// The page hasn't scrolled, and the hall, the verdict's buttons and the tabs are all in the window.
fn expect_review_in_sight(tab: BrowserTab, leading: [Text]) {
  expect tab.texts(css(".verdict button"))
    == leading + ["Copy link"] + [1, 2, 3].map(knock => "Retry from knock {knock}")
  expect tab.bounding_box(css(".app")).y == 0.0
  boxes = tab.bounding_boxes(css("#hall, .verdict button, [role=tab], .player > *"))
  for box in boxes {
    expect box.x >= 0.0 and box.x + box.width <= 844.0
    expect box.y >= 0.0 and box.y + box.height <= 390.0
    expect boxes.count(other => other.overlaps(box)) == 1
  }
}

test "at 844 by 390, all the buttons under the verdict are in sight, however the round is shown" {
  set_time_limit(5m)
  tab = open_sideways("/", each(true, false))
  is_won = each(true, false)
  play(tab, :charms, if is_won { won_in_three.knocks } else { loss.knocks })
  for mode in ["Family tree", "On the floor", "Slow replay"] {
    tab.click(mode)
    expect_review_in_sight(tab, if is_won { ["Next hall", "Try again"] } else { ["Try again"] })
  }
}

test "so are they for a shared round, and for a borrowed one" {
  set_time_limit(5m)
  tab = open_sideways(each(won_in_three, loss).address(), each(true, false))
  expect_review_in_sight(tab, ["Try it yourself"])
  tab.click("Retry from knock 3")
  _ = next_knock(tab)
  expect tab.count(css(".borrowed")) == 1
  expect_review_in_sight(tab, ["Try again"])
}

test "the sentence about faint scraps doesn't move the hall" {
  tab = open_page(address: loss.address())
  (width, height) = each((844, 390), (390, 800), (1152, 512), (1280, 800))
  tab.resize(width, height)
  tab.click("Family tree")
  before = tab.bounding_box(css("#hall"))
  tab.click("On the floor")
  expect tab.count(css(".leftovers")) == 1 and tab.bounding_box(css("#hall")) == before
}

// These lie on both sides of each change of layout in style.css.
const widths = [320, 390, 568, 639, 640, 671, 672, 844, 1151, 1152, 1247, 1248, 1280, 1920]
const heights = [280, 320, 375, 480, 511, 512, 664, 751, 752, 799, 800, 1180]

const score_parts = "hgroup > *, .score > :not(hgroup, .verdict), .verdict > *"
const other_parts = "h1, #hall, .bar > :not(.group), .group > *, .panel"

test "in any window, the hall can be seen whole, and no part of the page covers another" {
  set_time_limit(5m)
  tab = open_page(address: each("/", "/?sweep=exams-67b68808_219.-2890.540"))
  if tab.count(css(".verdict")) > 0 { tab.click("Family tree") }
  var faults = List<Text>()
  for width in widths {
    for height in heights {
      tab.resize(width, height)
      hall = tab.bounding_box(css("#hall"))
      if not (200.0 <= hall.height <= F64(height)) { faults.push("{width}×{height}: hall") }
      if tab.overflows_horizontally(css("html")) { faults.push("{width}×{height}: too wide") }
      parts = tab.bounding_boxes(css(score_parts + ", " + other_parts))
      if parts.any(part => parts.count(other => other.overlaps(part)) > 1) {
        faults.push("{width}×{height}: overlap")
      }
    }
  }

  expect faults == []
}

// Gives the time of the latest frame on a screen that draws exactly `rate` of them a second.
data EvenFrames { rate: F64, first: F64? = none }

EvenFrames is Frames {
  fn time_of(edit self, reported: F64) -> F64 {
    first = @first else reported
    @first = first
    1234.567 + ((reported - first) * @rate / 1000.0).floor() * 1000.0 / @rate
  }
}

test "ten seconds of frames that don't fall on whole milliseconds bring the hall to tick 500"
    with Frames = EvenFrames { rate: 144.0 } {
  set_time_limit(5m)
  tab = open_page(frame_rate: 144)
  wait(10s)
  tab.set_frame_rate(5)

  // The round is played out, since its link has the tick of the first knock.
  for _ in 0..3 {
    click_at(tab, Point { x: 4450 })
    wait(5s)
  }

  expect copied_sweep(tab).split('_').list()[1] == "500.4450.0"
}
