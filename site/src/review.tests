import test_tabs { BrowserTab, css, wait }
import ./geometry { Point }
import ./page_steps { click_at, color_at, knocks, look_back, lose, open_page, shown_mode, win }
import ./samples { clears_eight, exams_loss, loss, quick_win }

with test_tabs

fn selected_name(tab: BrowserTab) -> List<Text> {
  tab.texts(css(".story h2, [role=treeitem][aria-selected=true]"))
}

// This looks at the paper just above the glyph.
fn paper_at(tab: BrowserTab, x: Int, y: Int) -> (Int, Int, Int) {
  color = color_at(tab, Point { x: x - 105, y: y - 105 })
  (color.r, color.g, color.b)
}

const gold = (255, 200, 87)
const blue = (111, 207, 255)
const pink = (255, 133, 189)
const green = (143, 240, 164)
const straw = (255, 241, 208)

// The tree of `lose` has eight leaves and three rows, so its columns are 1,100 apart from -3,850,
// and its rows are at -1,300, 0 and 1,300.
test "the family tree draws each scrap in its row, and a click picks one" {
  tab = open_page()
  lose(tab)
  expect [-2750, -550, 1100].map(x => paper_at(tab, x, 0)) == [gold, gold, blue]
  expect [-3850, -2750, -1650, 550, 1650].map(x => paper_at(tab, x, 1300))
    == [green, pink, gold, pink, blue]
  click_at(tab, Point { x: 550, y: 1300 })
  expect selected_name(tab) == ["Sulky Charm", "Sulky Charm"]
  click_at(tab, Point { x: 3850, y: -1300 })
  expect selected_name(tab) == ["Knock 3", "Knock 3"]
  click_at(tab, Point { y: 3500 })
  expect selected_name(tab) == ["Knock 3", "Knock 3"]
}

test "on the floor, each scrap is where it burst" {
  tab = open_page()
  lose(tab)
  tab.click("On the floor")
  wait(2s)
  expect color_at(tab, Point { x: -2807, y: -1574 }).a == 255
  click_at(tab, Point { x: -2807, y: -1574 })
  expect selected_name(tab) == ["Dusty Wish", "Dusty Wish"]
}

test "a click in the review of a clear hall uses no knock" {
  tab = open_page()
  win(tab)
  click_at(tab, Point {})
  tab.press("space")
  expect knocks(tab) == ["+30", "Unused", "Unused"]
}

test "a branch joins each scrap to its parent, in the color of the quirk that was passed on" {
  tab = open_page()
  lose(tab)
  click_at(tab, Point { x: 550, y: 1300 })
  wait(200ms)

  // This is halfway from Bashful Hex, which is slower, to Sulky Charm, which is doubled.
  halfway = color_at(tab, Point { x: 825, y: 650 })
  expect (halfway.r, halfway.g, halfway.b) == blue

  // Wonky Jinx is above this, and set off nothing.
  expect color_at(tab, Point { x: -550, y: 650 }).a == 0
}

test "picking the selected scrap again on the canvas reopens its branch in the list" {
  tab = open_page(address: loss.address())
  tab.click("Family tree")
  wait(1400ms)

  // The first goes from Inky Wish up to Giddy Wish, and the second closes its branch.
  for _ in 0..2 { tab.press_in(css("[role=tree]"), "left") }
  expect tab.texts(css("[aria-expanded=false]")) == ["Giddy Wish +3"]
  expect selected_name(tab) == ["Inky Wish"]
  click_at(tab, Point { x: -3850, y: 1300 })
  expect selected_name(tab) == ["Inky Wish", "Inky Wish"]
}

test "in the slow replay the canvas picks nothing, and a pick in the list shows the floor" {
  tab = open_page(address: loss.address())
  expect shown_mode(tab) == "Slow replay" and tab.texts(css(".story h2")) == ["Inky Wish"]
  click_at(tab, clears_eight)
  expect shown_mode(tab) == "Slow replay" and tab.texts(css(".story h2")) == ["Inky Wish"]
  tab.click(css("[role=treeitem]", text: "Wonky Curse"))
  expect shown_mode(tab) == "On the floor" and tab.texts(css(".story h2")) == ["Wonky Curse"]
}

test "with reduced motion, the family tree is in its rows at once" {
  tab = open_page()
  tab.set_reduced_motion(true)
  tab.visit(loss.address())
  tab.click("Family tree")
  wait(200ms)
  click_at(tab, Point { x: 550, y: 1300 })
  expect selected_name(tab) == ["Sulky Charm", "Sulky Charm"]
}

test "on the floor, the faint scraps are explained, and lie where the last chain left them" {
  set_time_limit(120s)
  tab = open_page()
  lose(tab)
  if each(true, false) { look_back(tab, :charms) }
  expect tab.texts(css(".leftovers")) == []
  tab.click("On the floor")
  wait(2s)
  expect tab.texts(css(".leftovers"))
    == ["The 22 faint scraps were left over, and are shown where the round ended."]

  // The third knock fades at tick 348.
  round = loss.round()
  for number, scrap in round.scraps {
    if round.burst_of[number] is none { expect color_at(tab, scrap.drift.at(348)).a > 50 }
  }
}

test "one faint scrap is explained too, and a clear hall has no such sentence" {
  (sample, sentences) = each((exams_loss, 1), (quick_win, 0))
  tab = open_page(address: sample.address())
  tab.click("On the floor")
  sentence: Text = "The faint scrap was left over, and is shown where the round ended."
  expect tab.texts(css(".leftovers")) == List.filled(sentences, sentence)
}

test "on the floor, two knocks at one place can each be seen and picked" {
  set_time_limit(120s)
  tab = open_page(address: loss.address())
  (width, beside) = each((1280, 4039), (390, 3874))
  tab.resize(width, 800)
  tab.click("On the floor")
  for (name, x) in [("Knock 2", 4450), ("Knock 3", beside), ("Knock 2", 4450)] {
    wait(400ms)
    expect paper_at(tab, x + 25, 25) == straw
    click_at(tab, Point { x })
    expect tab.texts(css(".story h2")) == [name]
  }
}
