// Unfinished rounds, as the page remembers them and brings them back.
import test_tabs { BrowserTab, css, wait }
import ./geometry { Point }
import ./hall { Hall }
import ./page_steps {
  bests, carrying_on_notice, choose, cleared, click_at, color_at, copied_sweep,
  expect_each_scrap_listed, hold, is_paused, kept_rounds, knocks, last_try, look_back, lose,
  next_knock, notices, open_page, pass_ticks, point_at, shown_mode, title, unreadable_notice,
  unused, win,
}
import ./samples { clears_all, clears_eight, exams_win, loss, potions_win, quick_win }

with test_tabs

// Leaves Final Exams paused at tick 1255, after one knock.
fn leave_exams(tab: BrowserTab) {
  choose(tab, :exams)
  pass_ticks(tab, 602)
  click_at(tab, Point { x: -1520, y: -1320 })
  pass_ticks(tab, 1255 - 602)
  tab.press("p")
}

fn expect_exams(tab: BrowserTab) {
  expect title(tab) == "Final Exams" and is_paused(tab) and last_try(tab) is none
  expect cleared(tab) == "39 of 48 cleared" and knocks(tab) == ["+39", "Unused", "Unused"]
}

// The page has just opened, and after a second its hall should be at tick 50.
fn expect_fresh(tab: BrowserTab, hall: Hall) {
  expect title(tab) == hall.title and not is_paused(tab) and last_try(tab) is none
  expect knocks(tab) == unused
  wait(1s)
  expect next_knock(tab) == "50.0.0"
}

test "a paused round comes back at its very tick, and is forgotten once its review opens" {
  set_time_limit(120s)
  tab = open_page()
  leave_exams(tab)
  tab.reload()
  expect notices(tab) == carrying_on_notice
  expect_exams(tab)
  click_at(tab, Point { x: -1320, y: 1490 })
  pass_ticks(tab, 1706 - 1255)
  click_at(tab, Point { x: 2580, y: 770 })
  wait(5s)
  expect tab.name_of(css(".score .stars")) == "1 of 3 stars" and notices(tab) == []
  expect copied_sweep(tab) == exams_win.link
  tab.reload()
  expect notices(tab) == []
  expect_fresh(tab, :charms)
  expect bests(tab)[8] == "1 of 3 stars"
}

test "a chain that was running waits through two reloads, and then goes on to the same win" {
  set_time_limit(120s)
  tab = open_page()
  click_at(tab, clears_all)
  wait(2s)
  tab.press("p")
  for _ in 0..2 {
    tab.reload()
    wait(1s)
    expect is_paused(tab)
      and cleared(tab) == "8 of 30 cleared"
      and notices(tab) == carrying_on_notice
    expect bests(tab)[0] == "Not swept yet"
  }

  tab.click(each("Pause", "Hurry"))
  wait(8s)
  expect cleared(tab) == "30 of 30 cleared" and bests(tab)[0] == "3 of 3 stars"
  expect_each_scrap_listed(tab)
  expect copied_sweep(tab) == quick_win.link
}

test "a last try comes back with its mark, and the broom is there" {
  set_time_limit(120s)
  tab = open_page()
  pass_ticks(tab, 697)
  click_at(tab, Point { x: -640, y: 2800 })
  wait(7s)
  for key in ["z", ","] { tab.press(key) }
  point_at(tab, Point { x: 3000 })
  tab.reload()
  wait(200ms)
  expect cleared(tab) == "0 of 30 cleared" and last_try(tab) == "Last try: +7"
  expect color_at(tab, Point { x: -540, y: 2900 }).a > 200
  tab.press("space")
  wait(15s)
  expect copied_sweep(tab) == "charms-04b49dd4_692.-640.2800"
}

// Each run stops after another step, since reading the tick plays the round out.
test "a running round comes back paused, can be wound and taken back, and is ended by Start over" {
  set_time_limit(120s)
  tab = open_page()
  click_at(tab, clears_eight)
  wait(8s)
  tab.reload()
  expect is_paused(tab) and knocks(tab) == ["+8", "Unused", "Unused"]
  hold(tab, "Earlier", 3s)
  expect tab.is_disabled("Earlier")
  steps = each(0..=2)
  if steps >= 1 {
    tab.click("Take back")
    expect last_try(tab) == "Last try: +8"
  }

  if steps == 2 {
    tab.click("Start over")
    tab.reload()
    expect notices(tab) == []
    expect_fresh(tab, :charms)
  } else {
    expect next_knock(tab) == if steps == 0 { "201.0.0" } else { "0.-1000.-2000" }
  }
}

test "a reload at tick 400, or just before, goes back 50 ticks at most" {
  set_time_limit(120s)
  tab = open_page()
  click_at(tab, clears_eight)
  left_at = each(399, 400)
  pass_ticks(tab, left_at)
  tab.reload()
  expect is_paused(tab)
  expect left_at - 50 <= (next_knock(tab).cut('.').0.to_int() else -1) <= left_at
}

test "a reload never goes back before the latest knock, nor brings back one that was undone" {
  tab = open_page()
  wait(200ms)
  click_at(tab, Point { x: 4450 })
  wait(200ms)
  tab.reload()
  expect is_paused(tab) and knocks(tab) == ["+0", "Unused", "Unused"]
  tab.press("z")
  tab.reload()
  expect last_try(tab) == "Last try: +0" and next_knock(tab) == "10.4450.0"
}

test "a paused round comes back at the tick that it was wound to, either way" {
  set_time_limit(120s)
  tab = open_page()
  click_at(tab, clears_eight)
  (paused_at, button) = each((240, "Later"), (260, "Earlier"))
  pass_ticks(tab, paused_at)
  tab.press("p")
  for _ in 0..2 { tab.click(button) }
  tab.reload()
  for _ in 0..2 {
    click_at(tab, Point { x: 4450 })
    wait(1s)
  }

  wait(3s)
  expect copied_sweep(tab) == loss.link
}

test "a round with no knock and no last try isn't remembered, even if it's paused and wound" {
  tab = open_page()
  choose(tab, :exams)
  wait(2s)
  for key in ["p", "."] { tab.press(key) }
  tab.reload()
  expect notices(tab) == [] and tab.stored_keys(:local) == []
  expect_fresh(tab, :charms)
}

type Ending = kept | pick_same | pick_other | look_back

test "a round that's retried from its review is remembered again, until it's left for another" {
  set_time_limit(120s)
  tab = open_page()
  lose(tab)
  tab.click("Retry from knock 2")
  ending = each(Ending.all)
  match ending {
    :kept => {}
    :pick_same => choose(tab, :charms)
    :pick_other => choose(tab, :exams)
    :look_back => look_back(tab, :charms)
  }

  tab.reload()
  if ending == :kept {
    expect knocks(tab) == ["+8", "Unused", "Unused"] and next_knock(tab) == "250.4450.0"
  } else {
    expect notices(tab) == []
    expect_fresh(tab, :charms)
  }
}

test "watching a link to its end leaves the remembered round alone" {
  set_time_limit(120s)
  tab = open_page()
  leave_exams(tab)
  tab.visit(potions_win.address())
  expect title(tab) == "Advanced Stirring" and notices(tab) == []
  expect shown_mode(tab) == "Slow replay"
  expect test_tabs.becomes_true(2m, () => tab.is_visible("Play"))
  expect cleared(tab) == "44 of 44 cleared"
  tab.reload()
  expect_exams(tab)
  expect notices(tab) == carrying_on_notice and next_knock(tab) == "1255.0.0"
}

test "a damaged link doesn't cost the remembered round" {
  set_time_limit(120s)
  tab = open_page()
  leave_exams(tab)
  tab.visit("/?sweep=charms-d6978237_0.20")
  expect_exams(tab)
  expect notices(tab)
    == carrying_on_notice + ["That link is damaged, so here is a hall to sweep instead. ×"]
}

test "Try it yourself begins another round, and so forgets the remembered one" {
  tab = open_page()
  tab.press("space")
  tab.visit(potions_win.address())
  tab.click("Try it yourself")
  tab.reload()
  expect notices(tab) == []
  expect_fresh(tab, :charms)
}

test "a borrowed round comes back borrowed, and still earns nothing" {
  set_time_limit(120s)
  tab = open_page()
  tab.press("space")
  tab.visit(potions_win.address())
  tab.click("Retry from knock 1")
  tab.reload()
  expect tab.is_visible("A borrowed sweep of hall 6") and last_try(tab) == "Last try: +44"
  tab.press("space")
  expect test_tabs.becomes_true(30s, () => cleared(tab) == "44 of 44 cleared")
  tab.press("p")
  tab.reload()
  tab.press("h")
  wait(5s)
  expect tab.is_visible("This round is borrowed, and earns nothing.")
    and tab.is_visible("Try again")
  expect bests(tab)[5] == "Not swept yet" and tab.stored_keys(:local) == []
}

const not_brought_back: List<Text> = ["Your unfinished round couldn’t be brought back. ×"]

type Damage = emptied | cut_short | moved_knock | other_tick

test "a damaged round is reported once, and costs no result and no Look back" {
  set_time_limit(120s)
  tab = open_page()
  win(tab)
  leave_exams(tab)
  (results, text) = (tab.stored(:local, "progress"), tab.stored(:local, "unfinished") else "")
  damaged: Text = match each(Damage.all) {
    :emptied => ""
    :cut_short => text[..text.size / 2]
    :moved_knock => text.replace("-1520", "-1521")
    :other_tick => text.replace("1255", "1256")
  }

  tab.store(:local, "unfinished", damaged)
  tab.reload()
  expect notices(tab) == not_brought_back
  expect title(tab) == "Applied Patience" and not is_paused(tab)
  expect bests(tab)[0] == "3 of 3 stars" and kept_rounds(tab) == [:charms]
  tab.reload()
  expect notices(tab) == [] and tab.stored(:local, "progress") == results
  expect_fresh(tab, :patience)
  look_back(tab, :charms)
  expect copied_sweep(tab) == quick_win.link
}

test "a link leaves even a damaged round alone, until the page is opened without one" {
  tab = open_page()
  tab.store(:local, "unfinished", "oops")
  tab.visit(potions_win.address())
  expect notices(tab) == []
  tab.reload()
  expect notices(tab) == not_brought_back
}

test "damaged results don't cost the unfinished round" {
  tab = open_page()
  tab.press("space")
  tab.store(:local, "progress", "oops")
  tab.reload()
  expect notices(tab).sorted() == carrying_on_notice + unreadable_notice
  expect knocks(tab) == ["+0", "Unused", "Unused"]
}

test "when storage is full, play goes on quietly, and no round comes back without its latest knock" {
  set_time_limit(120s)
  tab = open_page()
  click_at(tab, clears_eight)
  wait(5s)
  tab.set_storage_full(true)
  click_at(tab, Point { x: 4450 })
  wait(2s)
  expect knocks(tab) == ["+8", "+0", "Unused"] and notices(tab) == []
  has_room_again = each(false, true)
  tab.set_storage_full(not has_room_again)
  wait(1s)
  tab.reload()
  if has_room_again {
    expect knocks(tab) == ["+8", "+0", "Unused"] and next_knock(tab) == "400.0.0"
  } else {
    expect notices(tab) == []
    expect_fresh(tab, :charms)
  }
}

// The canvas makes these tests run in Chromium, which has room for this many characters.
const storage_room = 5 * 1024 * 1024

test "when there's room for the round or its result but not both, the result is saved" {
  set_time_limit(120s)
  tab = open_page()
  tab.store(:local, "filler", "x".repeat(storage_room - 250))
  click_at(tab, clears_all)
  wait(1s)
  expect tab.stored_keys(:local) == ["filler", "unfinished"]
  expect test_tabs.becomes_true(10s, () => cleared(tab) == "30 of 30 cleared")
  expect tab.stored_keys(:local) == ["filler", "progress"]
  tab.reload()
  expect bests(tab)[0] == "3 of 3 stars" and kept_rounds(tab) == [:charms]
}

test "a win comes back while its rings fade, and is saved then if it couldn't be before" {
  set_time_limit(120s)
  tab = open_page()
  was_full = each(false, true)
  tab.set_storage_full(was_full)
  click_at(tab, clears_all)
  expect test_tabs.becomes_true(10s, () => cleared(tab) == "30 of 30 cleared")
  if was_full {
    tab.set_storage_full(false)
    tab.press("p")
  }

  tab.reload()
  expect title(tab) == "Beginners’ Charms" and is_paused(tab) and cleared(tab) == "30 of 30 cleared"
  expect bests(tab)[0] == "3 of 3 stars" and kept_rounds(tab) == [:charms]
  tab.click("Pause")
  wait(8s)
  expect copied_sweep(tab) == quick_win.link
}

test "of two tabs that play at once, one's round comes back whole" {
  set_time_limit(120s)
  (first, second) = (open_page(), open_page())
  choose(second, :patience)
  click_at(first, clears_eight)
  for _ in 0..2 {
    click_at(second, Point { x: 4450 })
    wait(3s)
  }

  second.press("z")
  is_first_last = each(true, false)
  if is_first_last { first.press("p") }
  for tab in [first, second] { tab.close() }
  third = open_page()
  expect (title(third), knocks(third), last_try(third))
    == if is_first_last {
      ("Beginners’ Charms", ["+8", "Unused", "Unused"], none)
    } else {
      ("Applied Patience", ["+0", "Unused", "Unused"], "Last try: +0")
    }
}

test "a tab that's left running with no knock leaves another's round alone" {
  (idle, busy) = (open_page(), open_page())
  busy.press("space")
  busy.press("p")
  wait(2s)
  for key in ["p", "."] { idle.press(key) }
  busy.reload()
  expect notices(busy) == carrying_on_notice and knocks(busy) == ["+0", "Unused", "Unused"]
}

// Browsers may hold these, so they're written out here just as they were saved.
const earlier_visit = [
  (
    "progress",
    `{"bests":{"charms":{"left":0,"knocks":1}},"rounds":{"charms":"charms-d6978237_0.2000.3000"}}`,
  ),
  (
    "unfinished",
    `{"moves":{"hall":"exams","knocks":[{"tick":602,"x":-1520,"y":-1320},{"tick":1255,"x":-1320,"y":1490}],"now":1706,"mark":{"x":2580,"y":770,"haul":1},"is_borrowed":true},"checksum":3744117991}`,
  ),
  ("muted", "true"),
]

test "an earlier visit's results, unfinished round and choice of sound all come back" {
  tab = open_page()
  for (key, text) in earlier_visit { tab.store(:local, key, text, is_heard: false) }
  tab.reload()
  expect is_paused(tab) and tab.is_visible("A borrowed sweep of hall 9")
  expect knocks(tab) == ["+39", "+8", "Unused"] and last_try(tab) == "Last try: +1"
  expect notices(tab) == carrying_on_notice and tab.attribute("Sound", "aria-pressed") == "false"
  expect bests(tab)[0] == "3 of 3 stars" and kept_rounds(tab) == [:charms]
}
