// Steps and questions that the page tests share.
import test_tabs { BrowserTab, TestColor, css, open_blank_tab, role, wait }
import ./geometry { Point }
import ./hall { Hall }
import ./samples { clears_all, clears_eight, played }
import ./words

// At five frames a second, each is ten ticks, so `wait(1s)` moves the hall on by exactly 50.
pub fn open_page(
  address: Str = "/",
  frame_rate: Int = 5,
  window: (Int, Int) = (1280, 800),
  has_touch: Bool = false,
) -> BrowserTab {
  tab = open_blank_tab()
  if has_touch { tab.add_touch_screen() }
  tab.set_frame_rate(frame_rate)
  tab.resize(window.0, window.1)
  tab.visit(address)
  tab
}

// The canvas is 10,000 of the hall's units across.
fn pixel_of(tab: BrowserTab, place: Point) -> (F64, F64) {
  scale = tab.bounding_box(css("#hall")).width / 10_000.0
  (F64(place.x + 5000) * scale, F64(place.y + 5000) * scale)
}

pub fn point_at(tab: BrowserTab, place: Point) {
  (x, y) = pixel_of(tab, place)
  tab.point_at(css("#hall"), x, y)
}

pub fn click_at(tab: BrowserTab, place: Point) {
  point_at(tab, place)
  tab.pointer_down()
  tab.pointer_up()
}

pub fn hold(tab: BrowserTab, button: Str, time: Duration) {
  tab.hover(button)
  tab.pointer_down()
  wait(time)
  tab.pointer_up()
}

pub fn color_at(tab: BrowserTab, place: Point) -> TestColor {
  (x, y) = pixel_of(tab, place)
  tab.color_at(css("#hall"), x, y)
}

pub fn title(tab: BrowserTab) -> Text { tab.texts(css(".score h2")).join("") }

pub fn status(tab: BrowserTab) -> Text { tab.texts(css(".score [role=status]")).join("") }

pub fn knocks(tab: BrowserTab) -> List<Text> { tab.texts(css(".knocks li")) }

pub const unused: List<Text> = ["Unused", "Unused", "Unused"]

pub fn knocks_used(tab: BrowserTab) -> Int { knocks(tab).count(knock => knock != "Unused") }

pub fn cleared(tab: BrowserTab) -> Text { tab.texts(css(".cleared")).join("") }

pub fn last_try(tab: BrowserTab) -> Text? { tab.texts(css(".last-try")).first() }

// A toast ends with the button that dismisses it.
pub fn notices(tab: BrowserTab) -> List<Text> { tab.texts(css(".toast")) }

pub const carrying_on_notice: List<Text> = ["Carrying on where you left off. ×"]
pub const unreadable_notice: List<Text> = ["Some saved results couldn’t be read. ×"]

pub fn is_paused(tab: BrowserTab) -> Bool { tab.attribute("Pause", "aria-pressed") == "true" }

// The way of looking back that a review shows.
pub fn shown_mode(tab: BrowserTab) -> Text {
  tab.texts(css("[role=tab][aria-selected=true]")).join("")
}

// The list of a round that cleared the first hall has its one knock, and then each scrap once.
pub fn expect_each_scrap_listed(tab: BrowserTab) {
  names = tab.texts(role(:treeitem)).map(row => Text(row.cut_text(" +").0))
  expect names[0] == "Knock 1"
  expect names[1..].sorted() == List.filled_by(30, number => words.scrap_name(number)).sorted()
}

// The link to the round that's being reviewed, which has the very tick of each knock.
pub fn copied_sweep(tab: BrowserTab) -> Text {
  tab.click("Copy link")
  (tab.copied() else "").cut('=').1 else ""
}

// The tick and place at which Space knocks. This plays the round out, to read them from its link.
pub fn next_knock(tab: BrowserTab) -> Text {
  used = knocks_used(tab)
  while tab.count(css(".verdict")) == 0 {
    tab.press("space")
    tab.press("h")
    wait(2s)
  }

  copied_sweep(tab).split('_').list()[used + 1]
}

pub fn choose(tab: BrowserTab, hall: Hall) {
  tab.click("Halls")
  tab.click(css(".halls button", showing: hall.title))
}

pub fn look_back(tab: BrowserTab, hall: Hall) {
  tab.click("Halls")
  tab.click("Look back at {hall.title}")
}

// The halls that offer Look back.
pub fn kept_rounds(tab: BrowserTab) -> List<Hall> {
  tab.click("Halls")
  kept = Hall.all.filter(hall => tab.is_visible("Look back at {hall.title}"))
  tab.click("Close")
  kept
}

// What the dialog of halls says of each hall.
pub fn bests(tab: BrowserTab) -> List<Text> {
  tab.click("Halls")
  shown = Hall.all.map(hall => {
    card = ".hall:nth-child({hall.number()})"
    expect tab.texts(css("{card} strong")) == [hall.title]
    tab.texts(css("{card} small")).first() else tab.name_of(css("{card} .stars"))
  })

  tab.click("Close")
  shown
}

// Plays a hall that has just started to its review, with each knock at its very tick.
pub fn play(tab: BrowserTab, hall: Hall, planned: [(Int, Int, Int)]) {
  var now = 0
  for (tick, x, y) in planned {
    pass_ticks(tab, tick - now)
    click_at(tab, Point { x, y })
    now = tick
  }

  pass_ticks(tab, (played(hall, planned).now - now).ceil_div(40) * 40 + 40)
}

// A frame is 40 ticks in a hurry. The odd ticks are passed at one to a frame.
pub fn pass_ticks(tab: BrowserTab, ticks: Int) {
  tab.set_frame_rate(50)
  wait(20ms * (ticks % 40))
  tab.set_frame_rate(5)
  tab.press("h")
  wait(200ms * (ticks / 40))
}

// Plays the sample `loss` in the first hall, and waits for its review.
pub fn lose(tab: BrowserTab) {
  click_at(tab, clears_eight)
  wait(5s)
  for _ in 0..2 {
    click_at(tab, Point { x: 4450 })
    wait(1s)
  }

  wait(3s)
}

// Plays the sample `quick_win` in the first hall, and waits for its review.
pub fn win(tab: BrowserTab) {
  click_at(tab, clears_all)
  wait(10s)
}
