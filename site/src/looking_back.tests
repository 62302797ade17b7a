// Best rounds, as they're kept and opened on the page.
import test_tabs { css, role, wait }
import ./geometry { Point }
import ./hall { Hall }
import ./kin { kin_of }
import ./page_steps {
  bests, choose, cleared, click_at, copied_sweep, kept_rounds, knocks, last_try, look_back, lose,
  next_knock, notices, open_page, play, shown_mode, status, title, unreadable_notice, win,
}
import ./samples { exams_loss, exams_win, loss, potions_win, quick_win, won_in_two }

with test_tabs

test "a loss can be looked back at after all its knocks have been taken back" {
  set_time_limit(120s)
  tab = open_page()
  lose(tab)
  tab.click("Retry from knock 3")
  for _ in 0..2 { tab.click("Take back") }
  look_back(tab, :charms)
  expect status(tab) == "Out of knocks, with 22 scraps left." and last_try(tab) is none
  expect copied_sweep(tab) == loss.link
}

test "a retry that does worse leaves the best round, which can be retried as the player's own" {
  set_time_limit(120s)
  tab = open_page()
  choose(tab, :exams)
  play(tab, :exams, exams_win.knocks)
  tab.click("Retry from knock 3")
  click_at(tab, Point { x: 4450 })
  wait(3s)
  expect status(tab) == "Out of knocks, with 1 scrap left."
  expect copied_sweep(tab) == exams_loss.link
  tab.reload()
  expect bests(tab)[8] == "1 of 3 stars"
  look_back(tab, :exams)
  expect knocks(tab) == ["+39", "+8", "+1"] and copied_sweep(tab) == exams_win.link
  tab.click("Retry from knock 2")
  expect cleared(tab) == "39 of 48 cleared" and last_try(tab) == "Last try: +8"
  expect tab.is_visible("Hall 9 of 9") and tab.count(css(".borrowed")) == 0
  expect next_knock(tab) == "1255.-1320.1490"
}

test "an older result gains a round from an equal win, and damage to that costs only the round" {
  set_time_limit(120s)
  tab = open_page()
  tab.store(:local, "progress", `{"bests":{"charms":{"left":0,"knocks":2}}}`)
  tab.reload()
  expect notices(tab) == [] and bests(tab)[0] == "2 of 3 stars" and kept_rounds(tab) == []
  kept = won_in_two.link
  for tick in [1076, 1081] {
    choose(tab, :charms)
    play(tab, :charms, [(602, 1410, -680), (tick, 2310, -1170)])
    expect status(tab) == "Swept clean in 2 knocks!"
    look_back(tab, :charms)
    expect copied_sweep(tab) == kept
  }

  choose(tab, :potions)
  play(tab, :potions, potions_win.knocks)
  damaged = (tab.stored(:local, "progress") else "").replace(kept, kept[..kept.size - 1])
  tab.store(:local, "progress", damaged)
  tab.reload()
  expect notices(tab) == unreadable_notice
  expect bests(tab)[0] == "2 of 3 stars" and bests(tab)[5] == "3 of 3 stars"
  expect kept_rounds(tab) == [:potions]

  // The damaged round counts as none, so an equal win takes its place.
  choose(tab, :charms)
  play(tab, :charms, [(602, 1410, -680), (1081, 2310, -1170)])
  replacement = copied_sweep(tab)
  tab.reload()
  expect notices(tab) == [] and tab.stored(:local, "progress.unread") == damaged
  look_back(tab, :charms)
  expect copied_sweep(tab) == replacement
  look_back(tab, :potions)
  expect copied_sweep(tab) == potions_win.link
}

test "a better round that's found from Look back replaces it, even after a borrowed one" {
  set_time_limit(120s)
  tab = open_page()
  lose(tab)
  tab.visit(exams_win.address())
  tab.click("Retry from knock 2")
  look_back(tab, :charms)
  tab.click("Retry from knock 1")
  win(tab)
  look_back(tab, :charms)
  expect copied_sweep(tab) == quick_win.link and bests(tab)[0] == "3 of 3 stars"
}

test "Look back from another review shows its own whole tree" {
  set_time_limit(120s)
  tab = open_page()
  lose(tab)
  tab.visit(exams_win.address())
  for key in ["home", "left"] { tab.press_in(css("[role=tree]"), key) }
  look_back(tab, :charms)
  expect tab.texts(role(:treeitem)) == kin_of(loss.round()).map(kin => kin.row_text())
  expect shown_mode(tab) == "Family tree"
  expect tab.is_visible("Hall 1 of 9") and tab.is_visible("Try again")
}

test "with every hall cleared the page opens in the first, and the last one's review has no next" {
  results = Hall.all.map(hall => "\"{hall.name}\":\{\"left\":0,\"knocks\":1}").join(",")
  rounds = `"exams":"exams-67b68808_219.-2890.540"`
  tab = open_page()
  tab.store(:local, "progress", "\{\"bests\":\{{results}},\"rounds\":\{{rounds}}}")
  tab.reload()
  expect title(tab) == "Beginners’ Charms" and notices(tab) == []
  look_back(tab, :exams)
  expect status(tab) == "Swept clean in 1 knock!"
  expect tab.texts(css(".verdict button")) == ["Try again", "Copy link", "Retry from knock 1"]
}
