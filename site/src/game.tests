import test_tabs { wait }
import ./geometry { Point }
import ./page_steps { click_at, copied_sweep, knocks, open_page, status }
import ./samples { clears_eight }

with test_tabs

// At none of these rates does a frame last a whole number of ticks.
test "the pace and the chains are the same at any frame rate, through Pause and Hurry" {
  set_time_limit(120s)
  tab = open_page(frame_rate: each(4, 7, 30, 60, 144))
  wait(1s)
  click_at(tab, Point { x: 4450 })
  tab.press("h")
  wait(1s)
  click_at(tab, Point { x: 4450 })
  tab.press("p")
  wait(1s)
  tab.press("p")
  wait(1s)
  click_at(tab, clears_eight)
  tab.press("h")
  wait(2s)
  expect copied_sweep(tab) == "charms-0e6136d0_50.4450.0_250.4450.0_300.-1000.-2000"
  expect knocks(tab) == ["+0", "+0", "+29"]
}

test "a pause holds a chain, and a click that's refused doesn't end the pause" {
  tab = open_page()
  click_at(tab, clears_eight)
  wait(1s)
  tab.press("p")
  held = knocks(tab)
  click_at(tab, Point {})
  wait(5s)
  expect knocks(tab) == held and held != ["+8", "Unused", "Unused"]
  expect status(tab) == "Paused. Press Pause to go on."
  tab.press("p")
  wait(4s)
  expect knocks(tab) == ["+8", "Unused", "Unused"]
}

test "Start over ends a pause or a hurry, and keeps no part of a tick" {
  tab = open_page(frame_rate: 4)
  wait(250ms)
  tab.press(each("p", "h"))
  tab.press("r")
  wait(250ms)
  for _ in 0..3 {
    click_at(tab, Point { x: 4450 })
    wait(1s)
  }

  wait(3s)
  expect copied_sweep(tab) == "charms-4ef545ab_12.4450.0_62.4450.0_112.4450.0"
}
