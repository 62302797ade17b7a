import test_tabs { role }
import ./page_steps { open_page, win }

with test_tabs

test "the sound can be turned off, and stays off" {
  tab = open_page()
  expect tab.attribute("Sound", "aria-pressed") == "true"
  tab.click("Sound")
  tab.reload()
  expect tab.attribute("Sound", "aria-pressed") == "false"
  win(tab)
  expect tab.is_visible("Next hall")
}

test "the help lists the keys, which do nothing while it's open" {
  tab = open_page()
  tab.click("How to play")
  expect tab.has_text(role(:dialog), "Pause, or go on")
  tab.press("p")
  tab.press("escape")
  expect tab.count(role(:dialog)) == 0 and tab.attribute("Pause", "aria-pressed") == "false"
}

test "the help explains second tries" {
  tab = open_page()
  tab.click("How to play")
  for words in ["Take back (Z)", "Earlier (comma)", "Later (period)", "Retry", "Look back"] {
    expect tab.has_text(role(:dialog), words)
  }
}
