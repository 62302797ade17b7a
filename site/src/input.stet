// What the pointer and the keys do on the canvas. In play they work the broom, and in a review they
// pick from the tree.
import browser
import ./device { Lifts }
import ./game
import ./geometry { Point, hall_radius }
import ./paint/diagram { Diagram }
import ./paint/pen { Spot, half_width, scrap_size, units_per_pixel }
import ./report { Report }
import ./review

// How far an arrow key moves the broom, without Shift and with it.
const key_step = 250
const fine_step = 50

// The two halves of a double click or a double tap are within these of each other.
const double_press_ms = 500.0
const double_press_pixels = 30.0

// Where in the window, and when, the page was last pressed outside the canvas.
data Press { x: F64, y: F64, time: F64 }

var outside: Press? = none

// The finger that will act when it's lifted. It has been alone on the whole page all along, so a
// pinch or a stray palm does nothing.
var lone_finger: Int? = none

// This listens on the document, since a press in a dialog doesn't reach the views round it. It
// hears each press before `press` does.
pub fn watch_page(canvas: HTMLCanvasElement) {
  document.on_pointerdown(event => {
    if event.pointer_type == "touch" { forget_finger() }
    if event.target != canvas {
      @outside = Press { x: event.client_x, y: event.client_y, time: window.performance.now() }
    }
  }, capture: true)
}

// The first half of a double click may close a dialog or scroll the page, and so leave the floor
// under the second.
fn is_second_half(event: PointerEvent) -> Bool {
  first = @outside else return false
  event.time_stamp - first.time <= double_press_ms
    and (event.client_x - first.x).hypot(event.client_y - first.y) <= double_press_pixels
}

pub fn point(event: PointerEvent) {
  if review.report is some(report) {
    review.hover(node_under(event, report))
  } else {
    game.aim_at(place_of(event))
  }
}

// A finger can't hover, so it aims while it's down, and acts when it's lifted.
pub fn press(event: PointerEvent) {
  if event.touch {
    if is_first_finger(event) and not is_second_half(event) { @lone_finger = event.id }
    point(event)
  } else if event.button == 0 and not is_second_half(event) {
    act(event)
  }
}

// The browser knows when the screen was free, even if a lift went unreported.
fn is_first_finger(event: PointerEvent) -> Bool {
  browser.event_of(event.handle)?.as<browser.PointerEvent>()?.is_primary else false
}

pub fn lift(event: PointerEvent) {
  if Lifts.is_lost() { return }
  if @lone_finger == event.id { act(event) }
  forget_finger()
}

pub fn forget_finger() { @lone_finger = none }

fn act(event: PointerEvent) {
  if review.report is some(report) {
    if node_under(event, report) is some(node) { review.select(node) }
  } else {
    game.knock(place_of(event))
  }
}

pub fn steer(event: KeyEvent) {
  if review.report is not none or event.ctrl or event.meta or event.alt { return }
  step = if event.shift { fine_step } else { key_step }
  match event.key {
    "ArrowLeft" => game.aim_at(game.aim.plus(Point { x: -step }))
    "ArrowRight" => game.aim_at(game.aim.plus(Point { x: step }))
    "ArrowUp" => game.aim_at(game.aim.plus(Point { y: -step }))
    "ArrowDown" => game.aim_at(game.aim.plus(Point { y: step }))
    " " | "Enter" => if not event.repeat { game.knock(game.aim) }
    else => return
  }

  event.prevent_default()
}

fn node_under(event: PointerEvent, report: Report) -> Int? {
  if review.mode == :replay { return none }
  Diagram(report, review.unfolded, scrap_size(event.width)).node_at(spot_under(event))
}

fn spot_under(event: PointerEvent) -> Spot {
  Spot { x: event.x, y: event.y } * units_per_pixel(event.width)
    - Spot { x: half_width, y: half_width }
}

// A pointer that's held down can go far outside the canvas, and is then just off the floor.
fn place_of(event: PointerEvent) -> Point {
  (spot, limit) = (spot_under(event), hall_radius + 1)
  Point {
    x: spot.x.round().to_int_clamped(-limit, limit),
    y: spot.y.round().to_int_clamped(-limit, limit),
  }
}
