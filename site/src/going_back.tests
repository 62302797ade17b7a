// Second tries, as they're played on the page.
import test_tabs { css, wait }
import ./geometry { Point }
import ./page_steps {
  bests, choose, cleared, click_at, color_at, copied_sweep, expect_each_scrap_listed, hold,
  is_paused, kept_rounds, knocks, last_try, lose, next_knock, open_page, pass_ticks, play, point_at,
  status, unused, win,
}
import ./samples { clears_all, clears_eight, loss, potions_win, quick_win }

with test_tabs

test "a knock is taken back during its chain and after it, and leaves no trace in the win" {
  set_time_limit(120s)
  tab = open_page()
  expect tab.is_disabled("Take back") and last_try(tab) is none
  click_at(tab, clears_eight)
  wait(1200ms)
  expect cleared(tab) == "7 of 30 cleared"
  point_at(tab, Point { x: 3000 })
  tab.click("Take back")
  wait(1s)
  expect is_paused(tab) and cleared(tab) == "0 of 30 cleared" and knocks(tab) == unused
  expect last_try(tab) == "Last try: +7" and tab.is_disabled("Take back")

  tab.press("space")
  expect last_try(tab) is none
  wait(4s)
  expect status(tab) == "The broom waits until the last burst has faded."
  tab.set_frame_rate(50)
  wait(20ms)
  expect status(tab) == "That knock cleared 8. You have 2 knocks for 22 scraps."
  tab.set_frame_rate(5)
  tab.press("z")
  expect last_try(tab) == "Last try: +8"

  win(tab)
  expect tab.name_of(css(".score .stars")) == "3 of 3 stars"
  expect_each_scrap_listed(tab)
  expect copied_sweep(tab) == quick_win.link
}

test "the floor marks an undone knock's place, until the next knock or a fresh start" {
  tab = open_page()
  click_at(tab, Point { x: -3000, y: -3000 })
  tab.press("z")
  point_at(tab, Point { x: 3000 })
  wait(1s)
  arm = Point { x: -3100, y: -3100 }
  expect color_at(tab, arm).a > 200 and last_try(tab) == "Last try: +0"
  tab.press(each("space", "r"))
  wait(200ms)
  expect color_at(tab, arm).a == 0 and last_try(tab) is none
}

test "Z takes back one knock at a press, however long it's held" {
  tab = open_page()
  for _ in 0..3 {
    click_at(tab, Point { x: 4450 })
    wait(1s)
  }

  tab.key_down("z")
  tab.key_repeat("z")
  tab.key_up("z")
  expect knocks(tab) == ["+0", "+0", "Unused"]
  for _ in 0..3 { tab.press("z") }
  expect knocks(tab) == unused and last_try(tab) == "Last try: +0"
}

test "a win that's taken back while its rings fade is still saved" {
  tab = open_page()
  click_at(tab, clears_all)
  expect test_tabs.becomes_true(10s, () => cleared(tab) == "30 of 30 cleared")
  tab.press("z")
  expect last_try(tab) == "Last try: +30"
  lose(tab)
  tab.reload()
  tab.click("Halls")
  expect tab.name_of(css(".halls .stars")) == "3 of 3 stars"
}

test "a near miss is taken back, wound five ticks earlier, and then clears the hall" {
  set_time_limit(120s)
  tab = open_page()
  pass_ticks(tab, 697)
  click_at(tab, Point { x: -640, y: 2800 })
  wait(400ms)
  expect tab.is_disabled("Earlier") and tab.is_disabled("Later")
  for key in [",", "."] {
    tab.press(key)
    expect not is_paused(tab)
  }

  wait(6s)
  expect knocks(tab)[0] == "+7" and tab.is_enabled("Earlier") and tab.is_enabled("Later")
  for key in ["z", ","] { tab.press(key) }
  expect last_try(tab) == "Last try: +7"
  expect next_knock(tab) == "692.-640.2800" and cleared(tab) == "30 of 30 cleared"
  expect tab.name_of(css(".score .stars")) == "3 of 3 stars"
}

test "Later pauses the hall on a whole tick, and ends a hurry" {
  tab = open_page(frame_rate: 4)
  wait(250ms)
  tab.press("h")
  tab.click("Later")
  wait(1s)
  expect is_paused(tab)
  tab.press("p")

  // A frame is twelve and a half ticks, and the first one's half is gone.
  wait(250ms)
  expect next_knock(tab) == "29.0.0"
}

test "a key that's held goes on winding" {
  tab = open_page()
  for (key, repeats) in [(".", 5), (",", 2)] {
    tab.key_down(key)
    for _ in 0..repeats { tab.key_repeat(key) }
    tab.key_up(key)
  }

  expect next_knock(tab) == "15.0.0"
}

type Release = on_button | elsewhere | lifted | interrupted

test "a button that's held repeats until it's let go, however that happens" {
  set_time_limit(120s)
  tab = open_page()
  release = each(Release.all)
  tab.press("p")
  if release is :lifted | :interrupted {
    tab.finger_down("Later", 10.0, 10.0)
  } else {
    tab.hover("Later")
    tab.pointer_down()
  }

  // It steps after 400, 450, 500 and 550 milliseconds.
  wait(575ms)
  match release {
    :on_button => tab.pointer_up()
    :elsewhere => {
      tab.hover(css("h1"))
      tab.pointer_up()
    }
    :lifted => tab.finger_up()
    :interrupted => tab.cancel_touch()
  }

  wait(1s)
  tab.press_in("Later", "enter")
  hold(tab, "Later", 200ms)
  expect next_knock(tab) == "30.0.0"
}

test "a hold that reaches the start is over once it's let go, and Space still knocks" {
  tab = open_page()
  wait(1s)
  hold(tab, "Earlier", 2s)
  expect tab.is_disabled("Earlier")
  tab.press(".")
  wait(1s)
  expect next_knock(tab) == "5.0.0"
}

test "the keys for going back do nothing in a dialog or a review" {
  set_time_limit(120s)
  tab = open_page()
  click_at(tab, Point { x: 4450 })
  wait(2s)
  for opener in ["Halls", "How to play"] {
    tab.click(opener)
    for key in ["z", ",", "."] { tab.press(key) }
    tab.press("escape")
    expect knocks(tab)[0] == "+0" and not is_paused(tab)
  }

  tab.focus(css("#hall"))
  expect next_knock(tab) == "100.4450.0"
  for key in ["z", ",", "."] { tab.press_in(css("#hall"), key) }
  expect knocks(tab) == ["+0", "+0", "+0"] and tab.count(css(".verdict")) == 1
}

// Each run stops after another step, since reading the tick plays the round out.
test "a loss is retried from its third knock, and then taken back and wound to the start" {
  set_time_limit(120s)
  tab = open_page()
  lose(tab)
  expect tab.texts(css(".retries button")) == [1, 2, 3].map(knock => "Retry from knock {knock}")
  steps = [
    ("Retry from knock 3", 300),
    ("Earlier", 298),
    ("Take back", 250),
    ("Later", 255),
    ("Earlier", 250),
    ("Earlier", 245),
    ("Hold", 201),
    ("Take back", 0),
  ]

  last = each(0..steps.size)
  for (button, tick) in steps[..last + 1] {
    if button == "Hold" { hold(tab, "Earlier", 2s) } else { tab.click(button) }
    expect is_paused(tab) and tab.is_disabled("Take back") == (tick == 0)
    expect tab.is_disabled("Earlier") == (tick is 298 | 201 | 0)
    if tick == 300 { expect knocks(tab) == ["+8", "+0", "Unused"] }
  }

  expect bests(tab)[0] == "Best: 22 left"
  tab.focus(css("#hall"))
  tick = steps[last].1
  expect next_knock(tab) == if tick == 0 { "0.-1000.-2000" } else { "{tick}.4450.0" }
}

test "a retry undoes the later knocks too, and Space repeats its own, even if the page scrolled" {
  set_time_limit(120s)
  tab = open_page()
  tab.resize(390, 664)
  lose(tab)
  tab.scroll_by(css("h1"), 0.0, tab.bounding_box("Retry from knock 1").y - 300.0)
  button = tab.bounding_box("Retry from knock 1")
  hold(tab, "Retry from knock 1", 1s)
  wait(1s)
  expect tab.bounding_box(css("#hall")).overlaps(button)
  expect knocks(tab) == unused and last_try(tab) == "Last try: +8"
  expect next_knock(tab) == "0.-1000.-2000"
}

const borrowed = "This round is borrowed, and earns nothing."

test "a shared round that's retried is borrowed, and earns nothing however far back it's taken" {
  set_time_limit(120s)
  tab = open_page(address: potions_win.address())
  expect not tab.is_visible(borrowed)
  tab.click("Retry from knock 1")
  expect cleared(tab) == "0 of 44 cleared" and tab.is_visible(borrowed)
  expect next_knock(tab) == "154.-1420.-950" and cleared(tab) == "44 of 44 cleared"
  expect tab.is_visible(borrowed) and tab.count(css(".score .stars")) == 0
  expect bests(tab)[5] == "Not swept yet" and not tab.is_visible("Next hall")
  expect kept_rounds(tab) == []

  tab.click("Retry from knock 1")
  hold(tab, "Earlier", 3s)
  expect tab.is_disabled("Earlier")
  tab.press("p")
  play(tab, :potions, potions_win.knocks)
  expect copied_sweep(tab) == potions_win.link and tab.is_visible(borrowed)
  expect bests(tab)[5] == "Not swept yet" and tab.stored_keys(:local) == []

  tab.click("Try again")
  play(tab, :potions, potions_win.knocks)
  expect bests(tab)[5] == "3 of 3 stars" and not tab.is_visible(borrowed)
  expect tab.count(css(".score .stars")) == 1 and tab.is_visible("Next hall")
  expect kept_rounds(tab) == [:potions]
}

test "a borrowed loss saves nothing either" {
  tab = open_page(address: loss.address())
  tab.click("Retry from knock 3")
  expect next_knock(tab) == "300.4450.0" and tab.stored_keys(:local) == []
}

test "starting over or choosing a hall ends the borrowing" {
  set_time_limit(120s)
  tab = open_page(address: quick_win.address())
  tab.click("Retry from knock 1")
  if each(true, false) { tab.click("Start over") } else { choose(tab, :charms) }
  expect not tab.is_visible(borrowed) and last_try(tab) is none
  win(tab)
  expect bests(tab)[0] == "3 of 3 stars"
}
