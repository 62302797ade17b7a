import test_tabs { css, wait }
import ./page_steps { open_page }

with test_tabs

test "quirks that are tried together are combined in the order they were picked" {
  tab = open_page()
  expect tab.texts(css("figcaption"))
    == ["A plain burst 1 ring, opening in 1.0s, at 1.0× plain size"]
  tab.click("Try wider")
  tab.click("Try doubled")
  expect tab.texts(css("figcaption"))
    == ["Wider, then doubled 2 rings, opening in 1.0s, at 1.7× plain size"]
  tab.click("Back to plain")
  for name in ["doubled", "wider", "slower", "inside out"] { tab.click("Try {name}") }
  expect tab.texts(css("figcaption small")) == ["2 rings, closing in 2.0s, at 1.6× plain size"]
}

test "up to six can be tried at once" {
  tab = open_page()
  for _ in 0..6 { tab.click("Try wider") }
  expect tab.is_disabled("Try slower")
  tab.click("Back to plain")
  expect tab.is_enabled("Try slower") and tab.is_disabled("Back to plain")
}

test "the picture shows the burst that's being tried" {
  tab = open_page()
  wait(1s)

  // The picture is 120 pixels across, and only a doubled burst gets this far from its middle.
  expect tab.color_at(css("figure canvas"), 106.0, 60.0).a == 0
  tab.click("Try doubled")
  wait(1s)
  expect tab.color_at(css("figure canvas"), 106.0, 60.0).a > 0
}

test "the panel says how many doublings changed nothing, just when there are more than three" {
  tab = open_page()
  var notes = List<Text>()
  for name in ["doubled", "doubled", "doubled", "doubled", "doubled", "wider"] {
    tab.click("Try {name}")
    notes.push(tab.texts(css("figure + small")).join(""))
  }

  one = "Doubling stops at eight rings, so 1 doubling changed nothing."
  two = "Doubling stops at eight rings, so 2 doublings changed nothing."
  expect notes == ["", "", "", one, two, two]
  tab.click("Back to plain")
  expect tab.count(css("figure + small")) == 0
}
