import test_tabs { BrowserTab, css, wait }
import ./geometry { Point }
import ./hall { Hall }
import ./page_steps {
  click_at, color_at, copied_sweep, knocks, open_page, pass_ticks, status, unused,
}
import ./samples { clears_eight }

with test_tabs

fn shows_tick(tab: BrowserTab, tick: Int) -> Bool {
  Hall.charms.scraps().all(scrap => color_at(tab, scrap.drift.at(tick)).a == 255)
}

test "Pause holds the scraps still, and a knock sets them going" {
  tab = open_page()
  tab.click("Pause")
  wait(3s)
  expect shows_tick(tab, 0) and tab.attribute("Pause", "aria-pressed") == "true"
  expect status(tab) == "Paused. Knock whenever you like, or press Pause to go on."
  click_at(tab, clears_eight)
  wait(5s)
  expect knocks(tab)[0] == "+8" and tab.attribute("Pause", "aria-pressed") == "false"
}

test "Hurry runs four times as fast, until a knock" {
  tab = open_page()
  tab.press("p")
  tab.press("h")
  wait(1s)
  expect shows_tick(tab, 200) and not shows_tick(tab, 50)
  expect tab.attribute("Hurry", "aria-pressed") == "true"
  click_at(tab, Point {})
  expect tab.attribute("Hurry", "aria-pressed") == "false"
}

test "a pause in a hurry shows as a pause alone, and the hurry goes on after it" {
  tab = open_page()
  for key in ["h", "p"] { tab.press(key) }
  expect tab.texts(css(".bar [aria-pressed=true]")) == ["Pause"]
  tab.press("p")
  expect tab.texts(css(".bar [aria-pressed=true]")) == ["Hurry"]
}

test "Start over in the middle of a chain brings back every scrap and knock" {
  tab = open_page()
  click_at(tab, clears_eight)
  wait(1s)
  tab.click("Start over")
  wait(1s)
  expect shows_tick(tab, 50) and knocks(tab) == unused
}

test "the arrow keys aim and Space knocks, even just after a button was clicked" {
  tab = open_page()
  tab.click("Start over")
  for _ in 0..8 { tab.press("up") }
  for _ in 0..4 { tab.press("left") }
  tab.key_down("space")
  wait(5s)
  tab.key_repeat("space")
  expect knocks(tab) == ["+8", "Unused", "Unused"]
}

test "the broom stops at the wall, Shift takes a small step, Ctrl takes none, and Enter knocks" {
  tab = open_page()
  tab.press("p")
  for _ in 0..20 { tab.press("right") }
  for key in ["shift+left", "ctrl+left"] { tab.press(key) }
  for _ in 0..3 {
    tab.press("enter")
    pass_ticks(tab, 48)
  }

  wait(1s)
  expect status(tab) == "Out of knocks, with 30 scraps left."
  expect copied_sweep(tab) == "charms-1a48f482_0.4450.0_48.4450.0_96.4450.0"
}

test "a hidden tab doesn't run on" {
  tab = open_page()
  tab.hide()
  wait(1m)
  tab.show()
  wait(200ms)
  expect shows_tick(tab, 12)
}
