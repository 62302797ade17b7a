import test_tabs { becomes_true, css, wait }
import ./page_steps { choose, cleared, click_at, knocks, lose, open_page, status, title, win }
import ./samples { clears_all, clears_eight }

with test_tabs

test "any hall can be chosen, even in the middle of a chain" {
  tab = open_page()
  click_at(tab, clears_all)
  wait(1s)
  choose(tab, :exams)
  expect tab.texts(css(".score .eyebrow, .score h2, .cleared"))
    == ["Hall 9 of 9", "Final Exams", "0 of 48 cleared"]
  tab.press("space")
  expect knocks(tab)[0] == "+0"
}

test "the hall stands still behind a dialog" {
  tab = open_page()
  tab.click("Halls")
  wait(3s)
  tab.click("Close")
  click_at(tab, clears_eight)
  wait(5s)
  expect knocks(tab)[0] == "+8"
}

test "the best result is kept, and a reload goes on to the first hall that isn't clear" {
  tab = open_page()
  lose(tab)
  tab.click("Halls")
  expect tab.texts(css(".halls small"))[..2] == ["Best: 22 left", "Not swept yet"]
  tab.click("Close")
  tab.click("Try again")
  win(tab)
  expect tab.name_of(css(".score .stars")) == "3 of 3 stars"
  tab.click("Try again")
  lose(tab)
  tab.reload()
  expect title(tab) == "Applied Patience"
  tab.click("Halls")
  expect tab.name_of(css(".halls .stars")) == "3 of 3 stars"
}

test "the game goes on when its storage is damaged or full" {
  tab = open_page()
  tab.store(:local, "progress", `{"bests":{"charms":{"left":0,"knocks":-7}}}`)
  tab.set_storage_full(true)
  tab.reload()
  expect title(tab) == "Beginners’ Charms"
  win(tab)
  expect tab.is_visible("Next hall")
}

test "a win is kept even if the player leaves while the last rings are fading" {
  tab = open_page()
  click_at(tab, clears_all)
  expect becomes_true(10s, () => cleared(tab) == "30 of 30 cleared")
  expect status(tab) == "The broom waits until the last burst has faded."
  tab.click("Start over")
  tab.click("Halls")
  expect tab.name_of(css(".halls .stars")) == "3 of 3 stars"
}
