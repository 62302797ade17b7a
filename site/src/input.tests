import test_tabs { BoundingBox, BrowserTab, css, wait }
import ./page_steps { is_paused, knocks, knocks_used, open_page, title, unused }
import ./samples { quick_win }

with test_tabs

test "a double click on a hall's card starts it with all three knocks" {
  tab = open_page()
  tab.click("Halls")
  tab.double_click(css(".halls button", showing: "Dueling Practice"))
  expect title(tab) == "Dueling Practice"
  expect knocks(tab) == unused
}

type Pointer = mouse | finger

// Presses a point of the window, whatever is there.
fn press_at(tab: BrowserTab, pointer: Pointer, x: F64, y: F64) {
  top = if tab.count(css("dialog")) > 0 { css("dialog") } else { css("html") }
  box = tab.bounding_box(top)
  match pointer {
    :mouse => {
      tab.point_at(top, x - box.x, y - box.y)
      tab.pointer_down()
      tab.pointer_up()
    }
    :finger => {
      tab.finger_down(top, x - box.x, y - box.y)
      tab.finger_up()
    }
  }
}

// The second press is a little late, and a little off, as a person's is.
fn press_twice(tab: BrowserTab, pointer: Pointer, x: F64, y: F64) {
  press_at(tab, pointer, x, y)
  wait(400ms)
  press_at(tab, pointer, x + 4.0, y - 3.0)
}

test "no double press anywhere on a dialog, or on the shade round it, uses a knock" {
  set_time_limit(120s)
  (pointer, width, height) = each((Pointer.mouse, 1920, 1080), (Pointer.finger, 390, 664))
  opener = each("Halls", "How to play")
  tab = open_page()
  tab.resize(width, height)
  hall = tab.bounding_box(css("#hall"))
  for across in [0.1, 0.3, 0.5, 0.7, 0.9] {
    for down in [0.3, 0.5, 0.7] {
      tab.click(opener)
      press_twice(tab, pointer, hall.x + hall.width * across, hall.y + hall.height * down)
      expect knocks(tab) == unused
      tab.press("escape")
    }
  }
}

test "a double press on a button uses no knock, even if it scrolls the hall to where it was" {
  pointer = each(Pointer.all)
  tab = open_page(address: quick_win.address())
  tab.resize(390, 664)
  tab.scroll_by(css("h1"), 0.0, tab.bounding_box("Try it yourself").y - 200.0)
  button = tab.bounding_box("Try it yourself")
  press_twice(tab, pointer, button.x + button.width / 2.0, button.y + button.height / 2.0)
  expect tab.bounding_box(css("#hall")).overlaps(button)
  expect knocks(tab) == unused and tab.is_visible("Hall 1 of 9")
}

test "a press of its own still knocks, whether it's later in the same place or at once elsewhere" {
  (pointer, (delay, distance)) = (each(Pointer.all), each((600ms, 0.0), (0s, 60.0)))
  tab = open_page()
  tab.click("Halls")
  press_at(tab, pointer, 640.0, 400.0)
  wait(delay)
  press_at(tab, pointer, 640.0 + distance, 400.0)
  expect knocks_used(tab) == 1
}

test "a pinch on the hall uses no knock" {
  tab = open_page()
  tab.finger_down(css("#hall"), 300.0, 330.0)
  tab.finger_down(css("#hall"), 360.0, 330.0, finger: 2)
  tab.finger_move(css("#hall"), 200.0, 330.0)
  tab.finger_move(css("#hall"), 460.0, 330.0, finger: 2)
  tab.finger_up(finger: 2)
  tab.finger_up()
  expect knocks(tab) == unused
}

test "a pinch with a finger just outside the hall uses no knock, and a later tap still knocks" {
  set_time_limit(120s)
  (width, height, on_floor, off_hall, spread) = each(
    (390, 844, (195.0, 280.0), (195.0, 185.0), (0.0, 60.0)),
    (844, 390, (290.0, 170.0), (400.0, 150.0), (-60.0, 0.0)),
  )

  tab = open_page(window: (width, height), has_touch: true)
  tab.click("Pause")
  (page, places) = (css("html"), [on_floor, off_hall])
  for first_down in 0..2 {
    for first_up in 0..2 {
      for i in [first_down, 1 - first_down] {
        tab.finger_down(page, places[i].0, places[i].1, finger: i + 1)
      }

      tab.finger_move(page, on_floor.0 + spread.0, on_floor.1 + spread.1)
      tab.finger_move(page, off_hall.0 - spread.0, off_hall.1 - spread.1, finger: 2)
      for i in [first_up, 1 - first_up] { tab.finger_up(finger: i + 1) }
      expect is_paused(tab) and knocks(tab) == unused
      wait(1s)
    }
  }

  tab.tap(css("#hall"))
  expect knocks_used(tab) == 1
}

// Each order in which up to three fingers can come down and be lifted, with no gap in which the
// screen is free. A finger's number comes first for its press, and then for its lift.
fn touches(so_far: [Int]) -> List<List<Int>> {
  down = [1, 2, 3].filter(finger => so_far.count(step => step == finger) == 1)
  if down.is_empty() { return [copy so_far] }
  next = [1, 2, 3].filter(finger => not so_far.has(finger))
  (down + next[..min(next.size, 1)]).flat_map(finger => touches(so_far + [finger]))
}

expect touches([1]).size == 13

test "a touch knocks just when its finger was alone, and the next tap always does" {
  set_time_limit(120s)
  tab = open_page()
  for steps in touches([1]) {
    for i, finger in steps {
      if steps[..i].has(finger) {
        tab.finger_up(finger: finger)
      } else {
        tab.finger_down(css("#hall"), 150.0 * F64(finger), 330.0, finger: finger)
      }
    }

    expect knocks_used(tab) == if steps == [1, 1] { 1 } else { 0 }
    tab.press("r")
    tab.tap(css("#hall"))
    expect knocks_used(tab) == 1
    tab.press("r")
  }
}

// Takes the steps of `touches`, with one finger on the floor and the others at the corner of
// `part`.
fn overlap(tab: BrowserTab, steps: [Int], on_floor: Int, part: BoundingBox) {
  for i, finger in steps {
    if steps[..i].has(finger) {
      tab.finger_up(finger: finger)
    } else if finger == on_floor {
      tab.finger_down(css("#hall"), 300.0, 330.0, finger: finger)
    } else {
      tab.finger_down(css("html"), part.x + 8.0 * F64(finger), part.y + 10.0, finger: finger)
    }
  }
}

test "a finger on the floor never knocks if others overlap it, whatever they touch and in any order" {
  set_time_limit(5m)
  tab = open_page(address: "/?sweep=damaged")

  // A notice and a disabled button may each keep a press from the elements round them.
  parts = [css("h1"), css("html"), css(".panel"), css(".toast span"), "Hurry", "Take back"].map(
    part => tab.bounding_box(part)
  )

  // Two fingers are tried on every part, and three on each part in turn.
  for turn, steps in touches([1]).filter(it => it.size > 2) {
    for on_floor in 1..=steps.size / 2 {
      for index, part in parts {
        if steps.size > 4 and index != (turn + on_floor) % parts.size { continue }
        overlap(tab, steps, on_floor, part)
        expect knocks(tab) == unused
      }
    }
  }

  tab.tap(css("#hall"))
  expect knocks_used(tab) == 1
}

// The browser takes over a finger that scrolls, and reports it as canceled though it's still down.
test "a finger on the floor doesn't knock while another is scrolling the page" {
  tab = open_page()
  tab.resize(390, 844)
  tab.finger_down(css(".blurb"), 100.0, 10.0)
  tab.finger_move(css(".blurb"), 100.0, -50.0)
  expect tab.bounding_box(css(".app")).y < 0.0
  tab.finger_down(css("#hall"), 190.0, 190.0, finger: 2)
  for finger in each([1, 2], [2, 1]) { tab.finger_up(finger: finger) }
  expect knocks(tab) == unused
  tab.tap(css("#hall"))
  expect knocks_used(tab) == 1
}

test "fingers that were interrupted, or lifted behind a dialog, don't hold up the next tap" {
  tab = open_page()
  for finger in 1..=each(1, 2) {
    tab.finger_down(css("#hall"), 150.0 * F64(finger), 330.0, finger: finger)
  }

  tab.cancel_touch()
  tab.finger_down(css("#hall"), 150.0, 330.0)
  tab.press_in("Halls", "enter")
  tab.finger_up()
  tab.press("escape")
  tab.press("r")
  tab.tap(css("#hall"))
  expect knocks_used(tab) == 1
}

data FirstLiftLost { lifts: Int = 0 }

FirstLiftLost is Lifts {
  fn is_lost(edit self) -> Bool {
    @lifts += 1
    @lifts == 1
  }
}

test "a finger whose lift is never reported doesn't hold up the next tap"
    with Lifts = FirstLiftLost {} {
  tab = open_page()
  side = tab.bounding_box(css("#hall")).width
  tab.finger_down(css("#hall"), side / 2.0, side / 2.0)
  tab.finger_up()
  expect knocks(tab) == unused

  // A knock here clears 8, and one where the first finger was clears none.
  tab.finger_down(css("#hall"), side * 0.4, side * 0.3, finger: 2)
  tab.finger_up(finger: 2)
  wait(5s)
  expect knocks(tab) == ["+8", "Unused", "Unused"]
}
