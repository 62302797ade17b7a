// Results are played on the page, and read back from the dialog of halls after a reload.
import json
import random
import test_tabs { BrowserTab, wait }
import ./geometry { Point }
import ./hall { Hall }
import ./link
import ./page_steps {
  bests, choose, click_at, copied_sweep, kept_rounds, knocks, look_back, notices, open_page, play,
  title, unreadable_notice, win,
}
import ./progress { Progress, read_if_intact, read_intact_parts }
import ./samples {
  clears_all, misses, perfect_knock, played, potions_win, quick_win, winning_knocks,
}

with test_tabs

fn only_in(swept: Hall, best: Str) -> List<Text> {
  Hall.all.map(hall => Text(if hall == swept { best } else { "Not swept yet" }))
}

test "a loss and then a win are each saved under the hall that was played, and no other" {
  set_time_limit(5m)
  hall = each(Hall.all)
  tab = open_page()
  choose(tab, hall)
  left = played(hall, misses).burst_of.count(found => found is none)
  play(tab, hall, misses)
  expect bests(tab) == only_in(hall, "Best: {left} left")
  tab.click("Try again")
  play(tab, hall, [perfect_knock(hall)])
  tab.reload()
  expect bests(tab) == only_in(hall, "3 of 3 stars")
}

test "going from each hall to the next keeps the stars and rounds of all nine" {
  set_time_limit(5m)
  tab = open_page()
  for hall in Hall.all {
    play(tab, hall, winning_knocks(hall))
    if hall != :exams { tab.click("Next hall") }
  }

  tab.reload()
  expect bests(tab) == [2, 1, 2, 2, 1, 1, 1, 2, 1].map(stars => "{stars} of 3 stars")
  for hall in Hall.all {
    look_back(tab, hall)
    expect copied_sweep(tab) == link.write(hall, played(hall, winning_knocks(hall)))
  }
}

test "a hall that's tried after watching its link is saved under that hall" {
  set_time_limit(120s)
  tab = open_page(address: potions_win.address())
  wait(1s)
  tab.click("Try it yourself")
  expect tab.stored(:local, "progress") is none
  play(tab, :potions, potions_win.knocks)
  expect bests(tab) == only_in(:potions, "3 of 3 stars")
}

test "a chain that's left before it's decided saves nothing, in either hall" {
  tab = open_page()
  click_at(tab, clears_all)
  wait(1s)
  choose(tab, :exams)
  wait(10s)
  expect bests(tab) == List.filled(9, Text("Not swept yet"))
}

test "two tabs that play at once keep each other's results" {
  set_time_limit(120s)
  (first, second) = (open_page(), open_page())
  choose(second, :patience)
  click_at(first, clears_all)
  play(second, :patience, [(0, 4450, 0), (50, 4450, 0), (100, 4450, 0)])
  wait(10s)
  for tab in [first, second] {
    expect bests(tab)[..3] == ["3 of 3 stars", "Best: 32 left", "Not swept yet"]
    expect kept_rounds(tab) == [:charms, :patience]
  }
}

// The names of the halls are the keys, so renaming one would lose its stars.
test "results that were saved by an earlier visit are still read" {
  tab = open_page()
  names =
    "charms patience copying botany dueling potions astronomy detention exams".split(' ').list()
  entries = List.filled_by(9, i => "\"{names[i]}\":\{\"left\":{i + 1},\"knocks\":3}")
  tab.store(:local, "progress", "\{\"bests\":\{{entries.join(",")}}}")
  tab.reload()
  expect bests(tab) == List.filled_by(9, i => "Best: {i + 1} left")
}

fn reopen_with(tab: BrowserTab, saved: Str?) {
  tab.store(:local, "progress", saved)
  tab.reload()
}

// The first halls have these stars, and the rest haven't been swept.
fn starred(stars: [Int]) -> List<Text> {
  stars.map(count => "{count} of 3 stars") + List.filled(9 - stars.size, Text("Not swept yet"))
}

test "one damaged result costs only its own hall, before and after the next save" {
  set_time_limit(120s)
  damaged = each(`{"left":0,"knocks":4}`, `"oops"`, `null`, `{"left":0}`)
  good = `"charms":{"left":0,"knocks":1},"patience":{"left":0,"knocks":2}`
  saved = "\{\"bests\":\{{good},\"copying\":{damaged}}}"
  tab = open_page()
  reopen_with(tab, saved)
  expect bests(tab) == starred([3, 2])
  expect title(tab) == "Copying Class" and notices(tab) == unreadable_notice
  play(tab, :copying, [perfect_knock(:copying)])
  expect notices(tab) == []
  tab.reload()
  expect bests(tab) == starred([3, 2, 3]) and notices(tab) == []
  expect tab.stored(:local, "progress.unread") == saved
}

test "saved text that can't be made out is reported and kept aside, and a win is saved as usual" {
  set_time_limit(120s)
  saved = each(`{"bests":{"cha`, `{"bests":7}`, `{"bets":{"charms":{"left":0,"knocks":1}}}`)
  tab = open_page()
  reopen_with(tab, saved)
  expect notices(tab) == unreadable_notice and bests(tab) == starred([])
  win(tab)
  tab.reload()
  expect notices(tab) == [] and bests(tab) == starred([3])
  expect tab.stored(:local, "progress.unread") == saved
}

test "with nothing saved, or only good results, there's no notice, and nothing is kept aside" {
  set_time_limit(120s)
  choices: List<Text?> = [none, `{"bests":{}}`, `{"bests":{"exams":{"left":0,"knocks":1}}}`]
  tab = open_page()
  reopen_with(tab, each(choices))
  expect notices(tab) == []
  win(tab)
  expect tab.stored_keys(:local) == ["progress"]
}

// What may stand where a hall's result should be.
const damages: List<Text> = [
  `null`,
  `7`,
  `"oops"`,
  `[0,1]`,
  `{}`,
  `{"knocks":1}`,
  `{"left":-1,"knocks":1}`,
  `{"left":0,"knocks":0}`,
  `{"left":"0","knocks":1}`,
  `{"left":0.5,"knocks":1}`,
  `{"left":1e999,"knocks":1}`,
  `{"left":99999999999999999999,"knocks":1}`,
  `"\ud800"`,
  `{"left":0,"left":1,"knocks":1}`,
  `{"exams":{"left":0,"knocks":1}}`,
  "[".repeat(500) + "]".repeat(500),
]

type Entry = absent | won(knocks: u8) | lost(left: u8) | damaged(kind: u8)

// What's saved for a hall, and what the dialog should say of it.
fn Entry.saved_and_shown(self) -> (Text?, Text) {
  match self {
    :absent => (none, "Not swept yet")
    :won(knocks) => ("\{\"left\":0,\"knocks\":{1 + knocks % 3}}", "{3 - knocks % 3} of 3 stars")
    :lost(left) => ("\{\"left\":{1 + left % 20},\"knocks\":3}", "Best: {1 + left % 20} left")
    :damaged(kind) => (damages[Int(kind) % damages.size], "Not swept yet")
  }
}

fn saved_text(entries: [Entry]) -> Text {
  members = Hall.all.filter_map(hall => {
    entries[Int(hall)].saved_and_shown().0.map(value => "\"{hall.name}\":{value}")
  })

  "\{\"bests\":\{{members.join(",")}}}"
}

test "whatever is saved for the other halls, each one's result is read as if they were absent" (
  entries: [Entry; 9],
) {
  good = entries.map(entry => if entry is :damaged(_) { Entry.absent } else { entry })
  expected = read_if_intact(saved_text(good)) else panic("good results can be read")
  expect read_intact_parts(saved_text(entries)) == expected
  expect (read_if_intact(saved_text(entries)) is none) == entries.any(entry => entry is :damaged(_))
}

// A run of the page is slow, so each has four kinds of damage, in halls that are drawn at random.
test "on the page too, each hall shows its own result among damaged ones, and a save keeps it" {
  set_time_limit(120s)
  run = each(0..damages.size.ceil_div(4))
  var entries: List<Entry> = [:absent, :won(0), :won(1), :won(2), :lost(7)], rng = random.new(run)
  for kind in 4 * run..4 * run + 4 { entries.push(:damaged(u8(kind))) }
  rng.shuffle(edit entries)
  saved = saved_text(entries)
  var shown = entries.map(entry => entry.saved_and_shown().1)
  tab = open_page()
  reopen_with(tab, saved)
  expect bests(tab) == shown and notices(tab) == unreadable_notice
  choose(tab, :charms)
  play(tab, :charms, quick_win.knocks)
  shown[0] = "3 of 3 stars"
  tab.reload()
  expect bests(tab) == shown and notices(tab) == []
  expect tab.stored(:local, "progress.unread") == saved
}

const partly_damaged = `{"bests":{"patience":{"left":0,"knocks":2},"copying":null}}`

test "damage that comes while the page is open loses no result, even if the page didn't hear of it" {
  tab = open_page()
  tab.store(:local, "progress", partly_damaged, is_heard: each(true, false))
  win(tab)
  expect bests(tab) == starred([3, 2])
  expect tab.stored(:local, "progress.unread") == partly_damaged
}

test "two tabs that opened on damaged results keep the readable ones, and each other's" {
  set_time_limit(120s)
  first = open_page()
  reopen_with(first, partly_damaged)
  second = open_page()
  choose(second, :copying)
  click_at(first, clears_all)
  play(second, :copying, [perfect_knock(:copying)])
  wait(5s)
  for tab in [first, second] { expect bests(tab) == starred([3, 2, 3]) }
}

test "when storage is full too, the readable results still show beside the new ones" {
  set_time_limit(120s)
  tab = open_page()
  reopen_with(tab, partly_damaged)
  tab.set_storage_full(true)
  win(tab)
  choose(tab, :copying)
  play(tab, :copying, [perfect_knock(:copying)])
  expect bests(tab) == starred([3, 2, 3]) and tab.stored(:local, "progress") == partly_damaged
}

// What a forced quit took comes back as an outside change. test/lost_writes.mjs tries the real
// thing.
test "all nine results are recovered from their spare, and a round that's under way goes on" {
  set_time_limit(120s)
  var spare = Progress()
  for hall in Hall.all { spare.record(hall, played(hall, winning_knocks(hall))) }
  tab = open_page()
  reopen_with(tab, `{"bests":{"charms":{"left":0,"knocks":1}}}`)
  click_at(tab, Point { x: 4450 })
  tab.store(:unsent, "progress", json.encode(spare))
  expect title(tab) == "Applied Patience" and knocks(tab)[0] == "+0"
  tab.reload()
  expect bests(tab) == starred([3, 1, 2, 2, 1, 1, 1, 2, 1]) and kept_rounds(tab) == Hall.all[1..]
}
