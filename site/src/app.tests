import test_tabs { css, role, wait }
import ./geometry { Point }
import ./hall { Hall }
import ./page_steps { cleared, click_at, color_at, knocks, open_page, point_at, status, unused }
import ./samples { clears_eight, played, quick_win }

with test_tabs

test "the scraps are drawn where their paths have taken them" {
  tab = open_page()
  wait(3s)
  for scrap in Hall.charms.scraps() { expect color_at(tab, scrap.drift.at(150)).a == 255 }
  expect color_at(tab, Point { x: 4400 }).a == 0
}

test "a knock starts a chain, and the score follows it" {
  tab = open_page()
  expect knocks(tab) == unused
  click_at(tab, clears_eight)
  expect status(tab) == "The broom waits until the last burst has faded."
  wait(5s)
  expect cleared(tab) == "8 of 30 cleared"
  expect knocks(tab) == ["+8", "Unused", "Unused"]
  expect status(tab) == "That knock cleared 8. You have 2 knocks for 22 scraps."
}

test "a cleared scrap is no longer drawn, and the rest still are" {
  tab = open_page()
  click_at(tab, clears_eight)
  wait(5s)
  round = played(:charms, [(0, -1000, -2000)])
  drawn = round.scraps.filter(scrap => color_at(tab, scrap.drift.at(250)).a == 255)
  for number, scrap in round.scraps {
    if round.burst_of[number] is none { expect drawn.has(scrap) }
  }

  expect drawn.size == 22
}

test "a ring is drawn as far out as the rules have it" {
  tab = open_page()
  click_at(tab, Point { x: -3000, y: -3000 })
  wait(400ms)

  // After 20 of its 48 ticks, a plain ring's radius is 594.
  expect color_at(tab, Point { x: -3000, y: -3000 + 594 }).a > 150
  expect color_at(tab, Point { x: -3000, y: -3000 + 720 }).a == 0
}

test "a double click, a right click and a click on the wall waste no knocks" {
  tab = open_page()
  click_at(tab, Point { x: 3400, y: 3400 })
  point_at(tab, Point {})
  tab.right_click(css("#hall"))
  expect knocks(tab) == unused
  tab.double_click(css("#hall"))
  wait(1s)
  expect knocks(tab) == ["+0", "Unused", "Unused"]
  expect status(tab) == "That knock touched nothing. You have 2 knocks for 30 scraps."
}

test "a finger knocks where it's lifted, unless it slid off the floor or was interrupted" {
  tab = open_page()
  side = tab.bounding_box(css("#hall")).width
  tab.finger_down(css("#hall"), side / 2.0, side / 2.0)
  tab.cancel_touch()
  tab.finger_down(css("#hall"), side / 2.0, side / 2.0)
  tab.finger_move(css("#hall"), side + 40.0, side / 2.0)
  tab.finger_up()
  expect knocks(tab) == unused

  tab.finger_down(css("#hall"), side / 2.0, side / 2.0)
  tab.finger_move(css("#hall"), side * 0.4, side * 0.3)
  tab.finger_up()
  wait(5s)
  expect knocks(tab) == ["+8", "Unused", "Unused"]
}

test "nothing that a person might do at random breaks the page" {
  set_time_limit(120s)
  tab = open_page(address: each("/", quick_win.address()))
  tab.run_random_steps(40)
}

test "the scraps that a knock would reach are circled" {
  tab = open_page()
  tab.click("Pause")
  point_at(tab, clears_eight)
  wait(200ms)
  circled = [2, 4, 21, 25].filter(number => {
    color = color_at(tab, Hall.charms.scraps()[number].drift.at(0).plus(Point { y: 255 }))
    color.b > 220 and color.a > 200
  })

  // The knock of `lose` is here, and it sets off scraps 2, 4 and 21 itself.
  expect circled == [2, 4, 21]
}

test "a scrap's ring starts after its fuse, and a thread leads back to its parent" {
  tab = open_page()
  click_at(tab, clears_eight)
  wait(2800ms)

  // Scrap 25 was touched here at tick 91. Its ring is slow, so by tick 140 its radius is 734.
  center = Point { x: -2807, y: -1574 }
  expect color_at(tab, center.plus(Point { x: -734 })).a > 150
  expect color_at(tab, center.plus(Point { x: -810 })).a == 0
  wait(2s)

  // This is halfway to its parent, which is blue.
  thread = color_at(tab, Point { x: -2326, y: -1505 })
  expect thread.a > 20 and thread.b > thread.r
}

test "dots lead the way that each scrap is going" {
  tab = open_page()
  tab.click("Pause")
  wait(200ms)
  for scrap in Hall.charms.scraps() { expect color_at(tab, scrap.drift.at(90)).a > 20 }
}

test "each hint that a mouse can bring up, Tab brings up too" {
  tab = open_page(address: quick_win.address())
  var hints = Set<Text>()
  for _ in 0..16 {
    tab.press("tab")
    wait(400ms)
    for hint in tab.texts(role(:tooltip)) { hints.add(hint) }
  }

  recipe =
    "Wider, then wider, then wider, then wider, then doubled, then wider, then doubled, then slower"
  expect hints == Set.of([Text("Sound"), "How to play", recipe])

  // Only a mouse can bring up a `title`.
  expect tab.count(css("[title]")) == 0
}
