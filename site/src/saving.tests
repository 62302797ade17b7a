// Results are played on the page, and read back from the dialog of halls after a reload.
import test_tabs { BrowserTab, css, wait }
import ./geometry { Point }
import ./hall { Hall }
import ./helpers { perfect_knock, played, winning_knocks }
import ./tabs { choose, click_at, open_page, play, win }

with test_tabs

// What the dialog says of each hall.
fn bests(tab: BrowserTab) -> List<Text> {
  tab.click("Halls")
  shown = Hall.all.map(hall => {
    card = ".halls button:nth-child({hall.number()})"
    expect tab.texts(css("{card} strong")) == [hall.title]
    tab.texts(css("{card} small")).first() else tab.name_of(css("{card} .stars"))
  })

  tab.click("Close")
  shown
}

fn only_in(swept: Hall, best: Str) -> List<Text> {
  Hall.all.map(hall => Text(if hall == swept { best } else { "Not swept yet" }))
}

test "a loss and then a win are each saved under the hall that was played, and no other" {
  set_time_limit(5m)
  hall = each(Hall.all)
  tab = open_page()
  choose(tab, hall)
  losing = [(0, 4450, 0), (80, 4450, 0), (160, 4450, 0)]
  left = played(hall, losing).burst_of.count(found => found is none)
  play(tab, hall, losing)
  expect bests(tab) == only_in(hall, "Best: {left} left")
  tab.click("Try again")
  play(tab, hall, [perfect_knock(hall)])
  tab.reload()
  expect bests(tab) == only_in(hall, "3 of 3 stars")
}

test "going from each hall to the next keeps the stars of all nine" {
  set_time_limit(5m)
  tab = open_page()
  for hall in Hall.all {
    play(tab, hall, winning_knocks(hall))
    if hall != :exams { tab.click("Next hall") }
  }

  tab.reload()
  expect bests(tab) == [2, 1, 2, 2, 1, 1, 1, 2, 1].map(stars => "{stars} of 3 stars")
}

test "a hall that's tried after watching its link is saved under that hall" {
  set_time_limit(120s)
  tab = open_page(address: "/?sweep=potions_154.-1420.-950")
  wait(1s)
  tab.click("Try it yourself")
  expect tab.stored(:local, "progress") is none
  play(tab, :potions, [perfect_knock(:potions)])
  expect bests(tab) == only_in(:potions, "3 of 3 stars")
}

test "a chain that's left before it's decided saves nothing, in either hall" {
  tab = open_page()
  click_at(tab, Point { x: 2000, y: 3000 })
  wait(1s)
  choose(tab, :exams)
  wait(10s)
  expect bests(tab) == List.filled(9, Text("Not swept yet"))
}

test "two tabs that play at once keep each other's results" {
  set_time_limit(120s)
  (first, second) = (open_page(), open_page())
  choose(second, :patience)
  click_at(first, Point { x: 2000, y: 3000 })
  play(second, :patience, [(0, 4450, 0), (50, 4450, 0), (100, 4450, 0)])
  wait(10s)
  for tab in [first, second] {
    expect bests(tab)[..3] == ["3 of 3 stars", "Best: 32 left", "Not swept yet"]
  }
}

// The names of the halls are the keys, so renaming one would lose its stars.
test "results that were saved by an earlier visit are still read" {
  tab = open_page()
  names =
    "charms patience copying botany dueling potions astronomy detention exams".split(' ').list()
  entries = List.filled_by(9, i => "\"{names[i]}\":\{\"left\":{i + 1},\"knocks\":3}")
  tab.store(:local, "progress", "\{\"bests\":\{{entries.join(",")}}}")
  tab.reload()
  expect bests(tab) == List.filled_by(9, i => "Best: {i + 1} left")
}

const notice: List<Text> = ["Some saved results couldn’t be read."]

fn notices(tab: BrowserTab) -> List<Text> { tab.texts(css(".toast")) }

fn reopen_with(tab: BrowserTab, saved: Str?) {
  tab.store(:local, "progress", saved)
  tab.reload()
}

// The first halls have these stars, and the rest haven't been swept.
fn starred(stars: [Int]) -> List<Text> {
  stars.map(count => "{count} of 3 stars") + List.filled(9 - stars.size, Text("Not swept yet"))
}

test "one damaged result costs only its own hall, before and after the next save" {
  set_time_limit(120s)
  damaged = each(`{"left":0,"knocks":4}`, `"oops"`, `null`, `{"left":0}`)
  good = `"charms":{"left":0,"knocks":1},"patience":{"left":0,"knocks":2}`
  saved = "\{\"bests\":\{{good},\"copying\":{damaged}}}"
  tab = open_page()
  reopen_with(tab, saved)
  expect bests(tab) == starred([3, 2])
  expect tab.texts(css(".score h2")) == ["Copying Class"] and notices(tab) == notice
  play(tab, :copying, [perfect_knock(:copying)])
  expect notices(tab) == []
  tab.reload()
  expect bests(tab) == starred([3, 2, 3]) and notices(tab) == []
  expect tab.stored(:local, "progress.unread") == saved
}

test "saved text that can't be made out is reported and kept aside, and a win is saved as usual" {
  set_time_limit(120s)
  saved = each(`{"bests":{"cha`, `{"bests":7}`, `{"bets":{"charms":{"left":0,"knocks":1}}}`)
  tab = open_page()
  reopen_with(tab, saved)
  expect notices(tab) == notice and bests(tab) == starred([])
  win(tab)
  tab.reload()
  expect notices(tab) == [] and bests(tab) == starred([3])
  expect tab.stored(:local, "progress.unread") == saved
}

test "with nothing saved, or only good results, there's no notice, and nothing is kept aside" {
  set_time_limit(120s)
  choices: List<Text?> = [none, `{"bests":{}}`, `{"bests":{"exams":{"left":0,"knocks":1}}}`]
  tab = open_page()
  reopen_with(tab, each(choices))
  expect notices(tab) == []
  win(tab)
  expect tab.stored_keys(:local) == ["progress"]
}

// What may stand where a hall's result should be.
const damages: List<Text> = [
  `null`,
  `7`,
  `"oops"`,
  `[0,1]`,
  `{}`,
  `{"knocks":1}`,
  `{"left":-1,"knocks":1}`,
  `{"left":0,"knocks":0}`,
  `{"left":"0","knocks":1}`,
  `{"left":0.5,"knocks":1}`,
  `{"left":1e999,"knocks":1}`,
  `{"left":99999999999999999999,"knocks":1}`,
  `"\ud800"`,
  `{"left":0,"left":1,"knocks":1}`,
  `{"exams":{"left":0,"knocks":1}}`,
  "[".repeat(500) + "]".repeat(500),
]

type Entry = absent | won(knocks: u8) | lost(left: u8) | damaged(kind: u8)

// What's saved for a hall, and what the dialog should say of it.
fn Entry.saved_and_shown(self) -> (Text?, Text) {
  match self {
    :absent => (none, "Not swept yet")
    :won(knocks) => ("\{\"left\":0,\"knocks\":{1 + knocks % 3}}", "{3 - knocks % 3} of 3 stars")
    :lost(left) => ("\{\"left\":{1 + left % 20},\"knocks\":3}", "Best: {1 + left % 20} left")
    :damaged(kind) => (damages[Int(kind) % damages.size], "Not swept yet")
  }
}

test "whatever is saved for the other halls, each shows its own result, and a save keeps it" (
  entries: [Entry; 9],
) {
  set_time_limit(5m)
  var members = List<Text>(), shown = List<Text>()
  for i, entry in entries {
    (value, best) = entry.saved_and_shown()
    if value is some(text) { members.push("\"{Hall.all[i].name}\":{text}") }
    shown.push(best)
  }

  saved = "\{\"bests\":\{{members.join(",")}}}"
  is_damaged = entries.any(entry => entry is :damaged(_))
  tab = open_page()
  reopen_with(tab, saved)
  expect bests(tab) == shown and notices(tab) == if is_damaged { notice } else { [] }
  choose(tab, :charms)
  play(tab, :charms, [(0, 2000, 3000)])
  shown[0] = "3 of 3 stars"
  tab.reload()
  expect bests(tab) == shown and notices(tab) == []
  expect tab.stored(:local, "progress.unread") == if is_damaged { some(saved) } else { none }
}
