import test_tabs { BrowserTab, css, role, wait }
import ./hall { Hall }
import ./kin { grid_of, kin_of, large_sweeps }
import ./link
import ./page_steps {
  choose, click_at, expect_each_scrap_listed, knocks, lose, open_page, play, status, unused, win,
}
import ./samples { exams_win }

with test_tabs

fn story(tab: BrowserTab) -> List<Text> { tab.texts(css(".story h2, .story p, .story small")) }

test "after three knocks, the tree lists each cleared scrap under what set it off" {
  tab = open_page()
  lose(tab)
  expect status(tab) == "Out of knocks, with 22 scraps left."
  expect tab.is_visible("Longest chain: 2 scraps") and not tab.is_visible("Next hall")
  expect tab.texts(role(:treeitem)) == [
    "Knock 1 +8",
    "Giddy Wish +3",
    "Inky Wish",
    "Wonky Curse",
    "Dusty Rune",
    "Wonky Jinx",
    "Bashful Hex +2",
    "Sulky Charm",
    "Dusty Wish",
    "Knock 2",
    "Knock 3",
  ]

  expect tab.texts(css("[aria-level='2']")) == ["Giddy Wish +3", "Wonky Jinx", "Bashful Hex +2"]
}

// The order of the rows and their levels together say which row is under which.
test "in large rounds too, the list has each cleared scrap once, under what set it off" {
  set_time_limit(120s)
  tab = open_page()
  for (hall, round) in large_sweeps() {
    tab.visit("/?sweep={link.write(hall, round)}")
    model = kin_of(round)
    expect model.size == round.cleared_count() + round.knocks_used()
    expect tab.texts(role(:treeitem)) == model.map(kin => kin.row_text())
    for depth in Set.of(model.map(kin => kin.depth)) {
      expect tab.texts(css("[aria-level='{depth + 1}']"))
        == model.filter(kin => kin.depth == depth).map(kin => kin.row_text())
    }
  }
}

test "on a phone, every row of the largest tree can be picked, and tells its own story" {
  set_time_limit(120s)
  tab = open_page()
  tab.resize(390, 800)
  choose(tab, :exams)
  play(tab, :exams, exams_win.knocks)
  model = kin_of(exams_win.round())
  for kin in model {
    tab.click(css("[role=treeitem]", text: kin.row_text()))
    parent = model.first_where(other => some(other.node) == kin.parent)
    cause = parent.map(it => "Set off by {it.name}.") else "The broom struck the floor."
    told = story(tab)
    expect told[0] == kin.name and told[1].starts_with(cause)
  }
}

test "picking a row tells that scrap's story" {
  tab = open_page()
  lose(tab)
  tab.click(css("[role=treeitem]", text: "Sulky Charm"))
  expect story(tab) == [
    "Sulky Charm",
    "Set off by Bashful Hex. It set off nothing. Its own quirk is “doubled”.",
    "1 ring, opening in 2.0s, at 1.0× plain size",
  ]

  expect tab.name_of(css(".caught")) == "Slower"
  tab.press("home")
  tab.press("enter")
  expect story(tab)[..2]
    == ["Knock 1", "The broom struck the floor. It set off 3 scraps, which led to 5 more."]
  expect tab.is_visible("It caught no quirks.")
}

test "a clear hall's tree has every scrap once, and the next hall follows" {
  tab = open_page()
  win(tab)
  expect status(tab) == "Swept clean in 1 knock!"
  expect_each_scrap_listed(tab)
  expect tab.name_of(css(".caught"))
    == "Wider, then wider, then wider, then wider, then doubled, then wider, then doubled, then slower"
  tab.click("Next hall")
  expect tab.is_visible(Hall.patience.title) and knocks(tab) == unused
  expect tab.count(role(:treeitem)) == 0
}

test "a small tree after a large one starts afresh" {
  tab = open_page()
  win(tab)
  tab.click("Try again")
  lose(tab)
  expect story(tab)[0] == "Inky Wish"
}

test "typing a name in the list doesn't set off the game's keys" {
  tab = open_page()
  lose(tab)
  for key in ["d", "r"] { tab.press_in(css("[role=tree]"), key) }
  expect status(tab) == "Out of knocks, with 22 scraps left."
}

type Move = pick_in_list | pick_another | close_branch | scroll_list

test "after any two moves, a pick on the canvas shows in the list, or on a phone stays in sight" {
  set_time_limit(120s)
  (width, is_list_in_sight) = each((390, false), (1280, true))
  model = kin_of(exams_win.round())
  picked = model.max_by(kin => kin.depth) else panic("the tree has nodes")
  (tree, row) = (css("[role=tree]"), css("[role=treeitem][aria-selected=true]"))
  tab = open_page(address: exams_win.address())
  tab.resize(width, 700)
  tab.click("Family tree")
  wait(1400ms)
  for moves in Move.all.flat_map(first => Move.all.map(second => [first, second])) {
    for move in moves {
      match move {
        :pick_in_list => {
          for key in ["home", "right"] { tab.press_in(tree, key) }
          tab.click(css("[role=treeitem]", text: picked.row_text()))
          expect tab.texts(row) == [picked.row_text()]
        }
        :pick_another => click_at(tab, grid_of(model).place_of(model[0]))
        :close_branch => for key in ["home", "left"] { tab.press_in(tree, key) }
        :scroll_list => tab.press_in(tree, "home")
      }
    }

    tab.hover(css("#hall"))
    hall = tab.bounding_box(css("#hall"))
    click_at(tab, grid_of(model).place_of(picked))
    wait(200ms)
    expect story(tab)[0] == picked.name and tab.bounding_box(css("#hall")) == hall
    expect tab.texts(row) == if is_list_in_sight { [picked.row_text()] } else { [] }
    if is_list_in_sight {
      (shown, list) = (tab.bounding_box(row), tab.bounding_box(css(".outline")))
      expect list.y < shown.y + shown.height / 2.0 < list.y + list.height
    }
  }
}

// Which of the story's badges look spent, counted from 1.
fn spent_badges(tab: BrowserTab) -> List<Int> {
  places = List.filled_by(tab.count(css(".caught svg")), i => i + 1)
  places.filter(place => tab.count(css(".caught .spent:nth-child({place})")) == 1)
}

test "a story says how many doublings changed nothing, and strikes out just those" {
  tab = open_page(address: exams_win.address())
  tab.click(css("[role=treeitem]", showing: "Singed Ward"))
  expect story(tab)[3..] == ["Doubling stops at eight rings, so 1 doubling changed nothing."]
  expect tab.count(css(".caught svg")) == 8 and spent_badges(tab) == [7]

  // Each badge has its glyph, and the spent one has a stroke through it too.
  expect tab.count(css(".caught path")) == 9 and tab.count(css(".spent path")) == 2

  tab.click(css("[role=treeitem]", showing: "Bashful Hex"))
  expect tab.name_of(css(".caught")).lower_ascii().split_text("doubled").list().size == 3 + 1
  expect story(tab)[3..] == [] and spent_badges(tab) == []
}
