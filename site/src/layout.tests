// What's in sight, and where, in each of the page's layouts.
import test_tabs { BrowserTab, css, wait }
import ./geometry { Point }
import ./hall { Hall }
import ./link
import ./page_steps {
  carrying_on_notice, click_at, lose, next_knock, notices, open_page, pass_ticks, play, status,
}
import ./samples { clears_all, loss, misses, played, quick_win, won_in_three }

with test_tabs

const sideways_phone = (844, 390)
const smallest_phone = (360, 640)
const upright_phones = [(390, 664), (375, 667), smallest_phone, (390, 844)]

// The others are larger phones, and those on both sides of the height at which one counts as short.
const more_phones =
  upright_phones[..] + [(360, 799), (360, 800), (412, 732), (430, 799), (430, 800)]

// The windows in which the page has scrolled, or one of `parts` is cut off or covered.
fn hidden_in(tab: BrowserTab, windows: [(Int, Int)], parts: Str) -> List<(Int, Int)> {
  windows.filter(((width, height)) => {
    tab.resize(width, height)
    boxes = tab.bounding_boxes(css(parts))
    covers = if notices(tab).is_empty() { [] } else { tab.bounding_boxes(css(".toast")) }
    tab.bounding_box(css(".app")).y != 0.0
      or tab.bounding_box(css("#hall")).width < 280.0
      or tab.overflows_horizontally(css("html, button"))
      or boxes.any(box => {
        not (box.x >= 0.0 and box.x + box.width <= F64(width))
          or not (box.y >= 0.0 and box.y + box.height <= F64(height))
          or (boxes + covers).count(other => other.overlaps(box)) > 1
      })
  })
}

// `leading` has the verdict's first buttons, which depend on whose round it is and how it ended.
fn expect_review_in_sight(tab: BrowserTab, windows: [(Int, Int)], leading: [Text]) {
  expect tab.texts(css(".verdict button"))
    == leading + ["Copy link"] + [1, 2, 3].map(knock => "Retry from knock {knock}")
  expect tab.texts(css("[role=tab]")) == ["Family tree", "On the floor", "Slow replay"]
  parts = "#hall, [role=tab], .score [role=status], .score .stars, .verdict button"

  // On an upright phone, the slow replay's slider may need a scroll.
  player = if windows == [sideways_phone] { ", .player > *" } else { "" }
  expect hidden_in(tab, windows, parts + player) == []
}

fn own_buttons(is_won: Bool) -> List<Text> {
  if is_won { ["Next hall", "Try again"] } else { ["Try again"] }
}

// Plays a shared round's last knock again, and waits for the notice of its copied link to go.
fn borrow(tab: BrowserTab) {
  tab.click("Retry from knock 3")
  _ = next_knock(tab)
  wait(6s)
  expect tab.count(css(".borrowed")) == 1
}

fn expect_play_in_sight(tab: BrowserTab, windows: [(Int, Int)]) {
  expect tab.texts(css(".bar button"))
    == ["Pause", "Hurry", "Start over", "Take back", "Earlier", "Later"]
  expect hidden_in(tab, windows, ".bar button") == []
}

// These lie on both sides of each change of layout in layout.css.
const widths = [320, 390, 568, 639, 640, 671, 672, 844, 1151, 1152, 1247, 1248, 1280, 1920]
const heights = [280, 320, 375, 480, 511, 512, 664, 751, 752, 799, 800, 1180]

const score_parts = "hgroup > *, .score > :not(hgroup, .verdict), .verdict > *"
const other_parts = "h1, #hall, .bar > :not(.group), .group > *, .panel"

test "in any window, the hall can be seen whole, and no part of the page covers another" {
  set_time_limit(5m)
  tab = open_page(address: each("/", "/?sweep=exams-67b68808_219.-2890.540"))
  if tab.count(css(".verdict")) > 0 { tab.click("Family tree") }
  var faults = List<Text>()
  for width in widths {
    for height in heights {
      tab.resize(width, height)
      hall = tab.bounding_box(css("#hall"))
      if not (200.0 <= hall.height <= F64(height)) { faults.push("{width}×{height}: hall") }
      if tab.overflows_horizontally(css("html")) { faults.push("{width}×{height}: too wide") }
      parts = tab.bounding_boxes(css(score_parts + ", " + other_parts))
      if parts.any(part => parts.count(other => other.overlaps(part)) > 1) {
        faults.push("{width}×{height}: overlap")
      }
    }
  }

  expect faults == []
}

// The parts are named by their classes.
fn expect_top_to_bottom(tab: BrowserTab, window: (Int, Int), parts: Str) {
  tab.resize(window.0, window.1)
  names = parts.words().list()
  expect names.reversed().sorted_by(name => tab.bounding_box(css(".{name}")).y) == names
}

test "each layout that rearranges the score has its parts in order, in play and in a review" {
  set_time_limit(120s)
  tablet = (820, 1180)
  tall_phone = (390, 844)
  tab = open_page(address: won_in_three.address())
  tab.click("Retry from knock 3")
  expect_top_to_bottom(tab, sideways_phone, "eyebrow blurb figures bar borrowed last-try panel")
  for window in [tablet, tall_phone] {
    expect_top_to_bottom(tab, window, "eyebrow blurb figures stage bar borrowed last-try panel")
  }

  expect_top_to_bottom(
    tab,
    smallest_phone,
    "eyebrow stage bar figures borrowed last-try blurb panel",
  )

  _ = next_knock(tab)
  expect_top_to_bottom(tab, sideways_phone, "figures borrowed longest choices retries bar panel")
  expect_top_to_bottom(tab, tablet, "figures stage bar borrowed longest choices retries panel")
  expect_top_to_bottom(tab, tall_phone, "figures stage choices retries bar borrowed longest panel")
  expect_top_to_bottom(
    tab,
    smallest_phone,
    "stage choices retries bar blurb figures borrowed longest panel",
  )
}

test "the page fits a phone, a tablet and a laptop, and the hall stays put" {
  set_time_limit(120s)
  (width, height) = each((320, 600), (390, 800), (844, 390), (820, 1180), (1024, 768), (1160, 640))
  tab = open_page()
  tab.resize(width, height)
  before = tab.bounding_box(css("#hall"))
  expect not tab.overflows_horizontally(css("html")) and before.width >= 300.0
  lose(tab)
  click_at(tab, Point { x: 550, y: 1300 })
  expect tab.texts(css(".story h2")) == ["Sulky Charm"]
  expect not tab.overflows_horizontally(css("html"))
  expect tab.bounding_box(css("#hall")) == before
}

test "the sentence about faint scraps doesn't move the hall" {
  tab = open_page(address: loss.address())
  (width, height) = each((844, 390), (390, 800), (1152, 512), (1280, 800))
  tab.resize(width, height)
  tab.click("Family tree")
  before = tab.bounding_box(css("#hall"))
  tab.click("On the floor")
  expect tab.count(css(".leftovers")) == 1 and tab.bounding_box(css("#hall")) == before
}

test "the hall and its six buttons are wholly in sight on a phone, either way up, and on a laptop" {
  set_time_limit(120s)
  (width, height) = each((844, 390), (390, 800), (667, 375), (1024, 768), (1152, 512), (1280, 800))
  tab = open_page(
    address: quick_win.address(),
    window: (width, height),
    has_touch: each(true, false),
  )

  // A borrowed round that has been taken back has the most to say.
  tab.click("Retry from knock 1")
  tab.scroll_by(css("#hall"), 0.0, -2000.0)
  expect tab.bounding_box(css(".app")).y == 0.0
  expect tab.texts(css(".bar button"))
    == ["Pause", "Hurry", "Start over", "Take back", "Earlier", "Later"]
  for box in tab.bounding_boxes(css("#hall, .bar button, .borrowed, .last-try")) {
    expect box.x >= 0.0 and box.x + box.width <= F64(width)
    expect box.y >= 0.0 and box.y + box.height <= F64(height)
  }
}

test "the whole hall shows on a small phone that's held sideways" {
  tab = open_page()
  tab.resize(667, 375)
  hall = tab.bounding_box(css("#hall"))
  expect hall.y >= 0.0 and hall.y + hall.height <= 375.0
}

test "on a sideways phone, the player's own review is in sight, however the round is shown" {
  set_time_limit(5m)
  tab = open_page(window: sideways_phone, has_touch: each(true, false))
  is_won = each(true, false)
  play(tab, :charms, if is_won { won_in_three.knocks } else { loss.knocks })
  for mode in ["Family tree", "On the floor", "Slow replay"] {
    tab.click(mode)
    expect_review_in_sight(tab, [sideways_phone], own_buttons(is_won))
  }
}

test "on a sideways phone, the review of a shared or a borrowed round is in sight" {
  set_time_limit(5m)
  address = each(won_in_three, loss).address()
  tab = open_page(address: address, window: sideways_phone, has_touch: each(true, false))
  expect_review_in_sight(tab, [sideways_phone], ["Try it yourself"])
  borrow(tab)
  expect_review_in_sight(tab, [sideways_phone], ["Try again"])
}

test "on an upright phone, a review opens with its tree, tabs, verdict and buttons in sight" {
  set_time_limit(5m)
  tab = open_page(window: smallest_phone, has_touch: true)
  is_won = each(true, false)
  play(tab, :charms, if is_won { won_in_three.knocks } else { loss.knocks })
  expect status(tab)
    == if is_won { "Swept clean in 3 knocks!" } else { "Out of knocks, with 22 scraps left." }
  expect_review_in_sight(tab, upright_phones, own_buttons(is_won))
}

test "on an upright phone, the buttons for play are in sight, and clear of a reload's notice" {
  set_time_limit(120s)
  tab = open_page(window: smallest_phone, has_touch: true)
  click_at(tab, clears_all)
  pass_ticks(tab, 100)
  tab.press("p")
  tab.reload()
  wait(400ms)
  expect notices(tab) == carrying_on_notice
  expect_play_in_sight(tab, upright_phones)
}

test "on an upright phone, a shared or a borrowed review is in sight, however it's shown" {
  set_time_limit(5m)
  address = each(won_in_three, loss).address()
  tab = open_page(address: address, window: smallest_phone, has_touch: each(true, false))
  expect_review_in_sight(tab, more_phones + [(639, 800)], ["Try it yourself"])
  borrow(tab)
  for mode in ["Family tree", "On the floor", "Slow replay"] {
    tab.click(mode)
    expect_review_in_sight(tab, more_phones + [(639, 800)], ["Try again"])
  }
}

test "on an upright phone, no hall's title or description pushes the buttons out of sight" {
  set_time_limit(5m)
  tab = open_page(window: smallest_phone, has_touch: true)
  for hall in Hall.all {
    tab.visit("/?sweep={link.write(hall, played(hall, misses))}")
    expect_review_in_sight(tab, upright_phones, ["Try it yourself"])
    tab.click("Try it yourself")
    expect_play_in_sight(tab, upright_phones)
  }
}

test "on an upright phone, a review opens in sight even if the page had been scrolled" {
  set_time_limit(120s)
  tab = open_page(window: smallest_phone, has_touch: true)
  for _ in 0..3 {
    wait(1s)
    click_at(tab, Point { x: 4450 })
  }

  tab.scroll_by(css("h1"), 0.0, 300.0)
  expect tab.bounding_box(css("#hall")).y < 0.0
  wait(3s)
  expect_review_in_sight(tab, [smallest_phone], ["Try again"])
}

test "on an upright phone, no pile of notices covers a button for play" {
  set_time_limit(120s)
  tab = open_page(window: smallest_phone, has_touch: each(true, false))
  tab.press("space")
  tab.store(:local, "progress", "oops")
  tab.visit("/?sweep=damaged")
  wait(400ms)
  expect notices(tab).size == 3
  expect_play_in_sight(tab, more_phones)
}
