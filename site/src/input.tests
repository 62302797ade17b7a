import test_tabs { css }
import ./tabs { knocks, open_page }

with test_tabs

const unused: List<Text> = ["Unused", "Unused", "Unused"]

test "a double click on a hall's card starts it with all three knocks" {
  tab = open_page()
  tab.click("Halls")
  tab.double_click(css(".halls button", showing: "Dueling Practice"))
  expect tab.texts(css(".score h2")) == ["Dueling Practice"]
  expect knocks(tab) == unused
}
