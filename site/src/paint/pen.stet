// Small helpers for drawing. Everything is drawn in the hall's own units, about its middle.
import browser
import math { tau }
import ../drift { Drift }
import ../geometry { Point, hall_radius }

pub type Pen = CanvasRenderingContext2D

// The canvas is square, and reaches this far from its middle to each edge.
pub const half_width = 5000.0

// In these two, `width` is the canvas's width on the screen.
pub fn units_per_pixel(width: F64) -> F64 { 2.0 * half_width / width }

// On a phone the scraps are drawn larger, so that their glyphs can still be read.
pub fn scrap_size(width: F64) -> F64 { (560.0 / width).clamp(1.0, 1.4) }

// A place on the canvas, which may be between the points that the rules use.
pub data Spot { x: F64 = 0.0, y: F64 = 0.0 }
pub Spot is vector

pub fn spot_of(point: Point) -> Spot { Spot { x: F64(point.x), y: F64(point.y) } }

pub fn toward(angle: F64, distance: F64) -> Spot {
  Spot { x: angle.cos() * distance, y: angle.sin() * distance }
}

pub fn Spot.blend(self, other: Spot, share: F64) -> Spot { self + (other - self) * share }

// A screen's frames fall between ticks, so a time to draw is a float.
pub fn tick_of(time: F64) -> Int { time.floor().to_int() else panic("a time is always finite") }

pub fn spot_at(drift: Drift, time: F64) -> Spot {
  tick = tick_of(time)
  spot_of(drift.at(tick)).blend(spot_of(drift.at(tick + 1)), time - F64(tick))
}

// A number from 0 to 1 that looks random, but is the same for the same arguments in every frame.
pub fn scatter(a: Int, b: Int) -> F64 {
  noise = (F64(a) * 127.1 + F64(b) * 311.7).sin() * 43758.5453
  noise - noise.floor()
}

// Gives the canvas a pixel for each of the screen's. Returns true if that changed it, and so wiped
// it.
pub fn fit(canvas: HTMLCanvasElement) -> Bool {
  side = (F64(canvas.client_width) * window.device_pixel_ratio).to_int_clamped(1, 1800)
  if canvas.width == side and canvas.height == side { return false }
  canvas.width = side
  canvas.height = side
  true
}

// Wipes the canvas, and sets the pen to the hall's units.
pub fn begin(pen: Pen) {
  middle = F64(pen.canvas.width) / 2.0
  pen.set_transform(middle / half_width, 0, 0, middle / half_width, middle, middle)
  pen.clear_rect(-half_width, -half_width, 2.0 * half_width, 2.0 * half_width)
  pen.global_alpha = 1
  pen.line_cap = :round
  pen.line_join = :round
}

pub fn circle(pen: Pen, center: Spot, radius: F64) {
  pen.begin_path()
  pen.arc(center.x, center.y, max(radius, 0.0), 0, tau)
}

// Until the pen is restored, nothing is drawn beyond the wall.
pub fn keep_to_floor(pen: Pen) {
  circle(pen, Spot {}, F64(hall_radius))
  pen.clip()
}

pub fn dot(pen: Pen, center: Spot, radius: F64, color: Str) {
  pen.fill_style = color
  circle(pen, center, radius)
  pen.fill()
}

pub fn hoop(pen: Pen, center: Spot, radius: F64, color: Str, width: F64) {
  pen.stroke_style = color
  pen.line_width = width
  circle(pen, center, radius)
  pen.stroke()
}

pub fn line(pen: Pen, from: Spot, to: Spot, color: Str, width: F64) {
  pen.stroke_style = color
  pen.line_width = width
  pen.begin_path()
  pen.move_to(from.x, from.y)
  pen.line_to(to.x, to.y)
  pen.stroke()
}

// A soft light. `color` has to be written as #rrggbb.
pub fn glow(pen: Pen, center: Spot, radius: F64, color: Str) {
  light = pen.create_radial_gradient(center.x, center.y, 0, center.x, center.y, radius)
  light.add_color_stop(0, color)
  light.add_color_stop(0.4, "{color}55")
  light.add_color_stop(1, "{color}00")
  pen.fill_style = light
  circle(pen, center, radius)
  pen.fill()
}
