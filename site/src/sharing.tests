import test_tabs { css, open_tab, role }
import ./page_steps {
  choose, copied_sweep, knocks, look_back, lose, notices, open_page, play, shown_mode, status,
  unused, win,
}
import ./samples { copying_win, quick_win }

with test_tabs

test "a copied link shows a friend the same score and tree" {
  tab = open_page()
  lose(tab)
  tab.click("Copy link")
  (_, query) = (tab.copied() else "").cut('?')
  friend = open_tab("/?{query else ""}", browser: "friend")
  expect friend.texts(role(:treeitem)) == tab.texts(role(:treeitem))
  expect shown_mode(friend) == "Slow replay"
  friend.click("Family tree")
  expect knocks(friend) == ["+8", "+0", "+0"]
}

test "a later hall that's started over is still that hall, and so is its link" {
  tab = open_page()
  choose(tab, :copying)
  tab.press("space")
  tab.press("r")
  play(tab, :copying, copying_win.knocks)
  expect copied_sweep(tab) == copying_win.link
  expect status(tab) == "Swept clean in 2 knocks!"
}

test "watching a win earns no stars, and the hall can then be tried" {
  tab = open_page(address: quick_win.address())
  expect status(tab) == "Swept clean in 1 knock!" and tab.is_visible("A shared sweep of hall 1")
  tab.click("Try it yourself")
  expect knocks(tab) == unused and tab.is_visible("Hall 1 of 9")
  tab.click("Halls")
  expect tab.texts(css(".halls small")) == List.filled(9, Text("Not swept yet"))
}

test "a damaged link is explained, and the game starts as usual" {
  tab = open_page(address: "/?sweep=charms-d6978237_0.20")
  expect tab.has_text(css(".toast"), "That link is damaged")
  expect knocks(tab) == unused
}

test "a link without a checksum is refused, whether or not it has lost its last digit" {
  tab = open_page(
    address: "/?sweep=astronomy_963.-1460.-2750_2080.1120.1700_2317.-1970.246" + each("", "0")
  )

  expect notices(tab) == ["That link is damaged, so here is a hall to sweep instead. ×"]
  expect knocks(tab) == unused and tab.is_visible("Hall 1 of 9")
}

test "a link that has its checksum opens" {
  tab = open_page(
    address: "/?sweep=astronomy-2b3690ac_963.-1460.-2750_2080.1120.1700_2317.-1970.2460"
  )

  tab.click("Family tree")
  expect status(tab) == "Swept clean in 3 knocks!" and knocks(tab) == ["+46", "+1", "+1"]
}

data LockedCopier {}

LockedCopier is Copier {
  fn write(self, _text: Str) -> Copier.write { :refused }
}

test "after a link that couldn't be copied, a reload in the next hall stays there"
    with Copier = LockedCopier {} {
  tab = open_page()
  win(tab)
  tab.click("Copy link")
  tab.click("Next hall")
  tab.reload()
  expect tab.texts(css(".score .eyebrow")) == ["Hall 2 of 9"]
}

type Restart = try_again | next_hall | pick_same | pick_other | retry | look_back

test "the address has a round's link only while that round is shown" with Copier = LockedCopier {} {
  tab = open_page()
  win(tab)
  tab.click("Copy link")
  expect tab.has_text(css(".toast"), "it’s in the address bar")
  expect tab.address() == quick_win.address()
  match each(Restart.all) {
    :try_again => tab.click("Try again")
    :next_hall => tab.click("Next hall")
    :pick_same => choose(tab, :charms)
    :pick_other => choose(tab, :exams)
    :look_back => look_back(tab, :charms)
    :retry => tab.click("Retry from knock 1")
  }

  expect tab.address() == "/"
}
