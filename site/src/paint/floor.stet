// The round hall, seen from above by moonlight. It never changes, so it has a canvas to itself.
import browser
import math { pi, tau }
import ../geometry { hall_radius }
import ./pen { Pen, Spot, circle, dot, glow, hoop, keep_to_floor, scatter, toward }

const floor_radius = F64(hall_radius)
const wall_thickness = 300.0
const courses = 8
const pillars = 12
const brass = "#c9a45c"

pub fn paint(pen: Pen) {
  pen.save()
  keep_to_floor(pen)
  dot(pen, Spot {}, floor_radius, "#0f0d22")
  flagstones(pen)
  inlay(pen)
  for offset in [-2000.0, 0.0, 2000.0] { moonbeam(pen, offset) }
  shadows(pen)
  pen.restore()
  wall(pen)
}

// A piece of a ring, between two radii and two angles.
fn stone(pen: Pen, inner: F64, outer: F64, from: F64, to: F64) {
  pen.begin_path()
  pen.arc(0, 0, outer, from, to)
  pen.arc(0, 0, inner, to, from, counterclockwise: true)
  pen.close_path()
  pen.fill()
  pen.stroke()
}

fn flagstones(pen: Pen) {
  depth = floor_radius / F64(courses)
  pen.stroke_style = "#0f0d22"
  pen.line_width = 22
  for course in 0..courses {
    count = max(1, course * 6)
    for number in 0..count {
      shade = scatter(course, number)
      pen.fill_style = "hsl({244.0 + scatter(number, course) * 12.0} 33% {14.0 + shade * 4.0}%)"
      from = (F64(number) + F64(course) * 0.37) / F64(count) * tau
      stone(pen, F64(course) * depth, F64(course + 1) * depth, from, from + tau / F64(count))
    }
  }
}

// A brass star is set into the middle of the floor.
fn inlay(pen: Pen) {
  pen.global_alpha = 0.16
  for radius in [1125.0, 1190.0, 3937.0] { hoop(pen, Spot {}, radius, brass, 16.0) }
  pen.begin_path()
  for corner in 0..16 {
    length = if corner % 4 == 0 { 1080.0 } else if corner % 2 == 0 { 680.0 } else { 270.0 }
    tip = toward(F64(corner) / 16.0 * tau, length)
    pen.line_to(tip.x, tip.y)
  }

  pen.close_path()
  pen.stroke()
  pen.global_alpha = 0.05
  pen.fill_style = brass
  pen.fill()
  pen.global_alpha = 1
}

// The light of a tall, pointed window, which falls across the floor from the top left.
fn moonbeam(pen: Pen, offset: F64) {
  pen.save()
  pen.rotate(-0.6)
  pen.translate(offset, -4500.0 + offset.abs() * 0.25)
  pen.transform(1, 0, offset / 14_000.0, 1, 0, 0)
  light = pen.create_linear_gradient(0, 0, 0, 5200)
  light.add_color_stop(0, "#a9c4ff2e")
  light.add_color_stop(1, "#a9c4ff0a")
  pen.fill_style = light
  pen.begin_path()
  for side in [-1.0, 1.0] {
    for pane in 0..4 { pen.rect(side * 30.0, F64(pane) * 960.0, side * 520.0, 890) }
    pen.move_to(side * 30.0, 3840)
    pen.line_to(side * 550.0, 3840)
    pen.quadratic_curve_to(side * 550.0, 4700, side * 30.0, 5200)
  }

  pen.fill()
  pen.restore()
}

fn shadows(pen: Pen) {
  dusk = pen.create_radial_gradient(0, 0, floor_radius * 0.6, 0, 0, floor_radius)
  dusk.add_color_stop(0, "#07061400")
  dusk.add_color_stop(1, "#07061499")
  pen.fill_style = dusk
  circle(pen, Spot {}, floor_radius)
  pen.fill()
  pen.global_alpha = 0.2
  for number in 0..pillars by 2 { glow(pen, pillar_spot(number), 1300.0, "#ff9d4a") }
}

fn pillar_spot(number: Int) -> Spot {
  toward(F64(number) / F64(pillars) * tau + pi / 12.0, floor_radius + wall_thickness * 0.65)
}

// Every other pillar has a candle on it.
fn wall(pen: Pen) {
  pen.stroke_style = "#14112b"
  pen.line_width = 20
  for number in 0..60 {
    pen.fill_style = "hsl(252 24% {21.0 + scatter(number, 99) * 5.0}%)"
    from = F64(number) / 60.0 * tau
    stone(pen, floor_radius, floor_radius + wall_thickness, from, from + tau / 60.0)
  }

  for number in 0..pillars {
    spot = pillar_spot(number)
    dot(pen, spot, 235.0, "#14112b")
    dot(pen, spot, 212.0, "#453d68")
    hoop(pen, spot, 140.0, "#2f2950", 22.0)
    if number % 2 == 0 {
      glow(pen, spot, 290.0, "#ffb866")
      dot(pen, spot, 42.0, "#fff3d6")
    }
  }
}
