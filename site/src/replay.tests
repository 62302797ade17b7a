import test_tabs { BrowserTab, wait }
import ./geometry { Point }
import ./hall { Hall }
import ./kin { Swing, swept }
import ./page_steps { cleared, color_at, knocks, lose, open_page, unused }
import ./samples { astronomy_win, loss, played }

// Two knocks that miss, far apart. A knock lasts for 48 ticks.
fn sample() -> Replay { Replay(played(:charms, [(5, 4450, 0), (1000, 0, 4450)])) }

test "the waits are cut out" {
  var replay = sample()
  expect replay.time() == 0.0 and replay.last_step() == 73 + 88 - 1
  replay.seek(72)
  expect replay.time() == 72.0
  replay.seek(73)
  expect replay.time() == 980.0
}

test "no moment of any chain is cut out or shown twice" (
  hall: Hall,
  swings: (Swing, Swing, Swing),
) {
  round = swept(hall, swings)
  ticks = Replay(round).ticks
  shown = Set.of(ticks)
  expect ticks == ticks.sorted() and shown.size == ticks.size
  for burst in round.bursts {
    for tick in burst.tick..=burst.last_tick() { expect shown.has(tick) }
  }
}

test "a replay plays at half speed, stops at the end, and starts again from the top" {
  var replay = sample()
  replay.play()
  replay.pass(1.0)
  expect replay.time() == 25.0
  replay.pass(60.0)
  expect replay.time() == 1067.0 and not replay.is_playing
  replay.play()
  expect replay.time() == 0.0 and replay.is_playing
}

test "a replay plays at half speed at any frame rate" {
  var replay = sample()
  rate = each(4, 7, 30, 60, 144)
  replay.play()
  for _ in 0..2 * rate { replay.pass(1.0 / F64(rate)) }
  expect (replay.time() - 50.0).abs() < 0.000001
}

// Dusty Wish is scrap 25, and it bursts at tick 91.
fn shows_dusty_wish(tab: BrowserTab, tick: Int) -> Bool {
  color = color_at(tab, loss.round().scraps[25].drift.at(tick).plus(Point { x: -85, y: -85 }))
  (color.r, color.g, color.b, color.a) == (111, 207, 255, 255)
}

test "the page's replay plays, and its slider goes back and forth" with test_tabs {
  tab = open_page()
  lose(tab)
  tab.click("Slow replay")
  wait(2s)
  expect tab.value("Moment") == "50" and shows_dusty_wish(tab, 50)
  tab.type("Moment", "150")
  wait(1s)
  expect tab.value("Moment") == "150" and not shows_dusty_wish(tab, 150)
  tab.type("Moment", "10")
  wait(1s)
  expect shows_dusty_wish(tab, 10)
  tab.click("Play")
  wait(1s)
  tab.click("Pause")
  wait(1s)
  expect tab.value("Moment") == "35"
}

// Where the slider has this tick of the win in Astronomy Club.
fn step_of(tick: Int) -> Text {
  step = Replay(astronomy_win.round()).ticks.find(tick)
  "{step else panic("tick {tick} is cut out")}"
}

test "the figures follow the moment that the replay shows" with test_tabs {
  tab = open_page(address: astronomy_win.address())

  expect cleared(tab) == "0 of 48 cleared" and knocks(tab) == unused
  wait(1s)
  expect knocks(tab)[0] != "Unused"
  tab.type("Moment", step_of(2100))
  expect cleared(tab) == "47 of 48 cleared" and knocks(tab) == ["+46", "+1", "Unused"]
  tab.type("Moment", step_of(1010))
  expect cleared(tab) == "8 of 48 cleared" and knocks(tab) == ["+8", "Unused", "Unused"]
  tab.click("Family tree")
  expect cleared(tab) == "48 of 48 cleared" and knocks(tab) == ["+46", "+1", "+1"]
  tab.click("Slow replay")
  tab.click("Retry from knock 3")
  expect cleared(tab) == "47 of 48 cleared" and knocks(tab) == ["+46", "+1", "Unused"]
}
