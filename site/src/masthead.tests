import test_tabs
import ./tabs { open_page, win }

with test_tabs

test "the sound can be turned off, and stays off" {
  tab = open_page()
  expect tab.attribute("Sound", "aria-pressed") == "true"
  tab.click("Sound")
  tab.reload()
  expect tab.attribute("Sound", "aria-pressed") == "false"
  win(tab)
  expect tab.is_visible("Next hall")
}
