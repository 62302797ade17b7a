// Scraps of magic, and the paths that they drift along.
import browser
import math { tau }
import ../burst { Scrap }
import ../look { ink, look_of }
import ../round { Round }
import ./pen { Pen, Spot, dot, glow, line, scatter, spot_at, spot_of, tick_of, toward }

const paper_radius = 165.0
const ticks_between_dots = 18

// The scraps that haven't burst by `time`.
pub fn drifting_at(round: Round, time: F64) -> List<Int> {
  var numbers = List<Int>()
  for number, found in round.burst_of {
    if found is some(index) and F64(round.bursts[index].tick) <= time { continue }
    numbers.push(number)
  }

  numbers
}

// `size` enlarges the scraps, for a small screen.
pub fn paint(pen: Pen, round: Round, time: F64, size: F64) {
  numbers = drifting_at(round, time)

  // The fewer scraps are left, the further ahead their paths are shown.
  dots = (300 / max(numbers.size, 1)).clamp(8, 60)
  for number in numbers { path_ahead(pen, round.scraps[number], time, dots, size) }
  for number in numbers {
    scrap = round.scraps[number]
    spot = spot_at(scrap.drift, time)
    pen.global_alpha = 0.42 + 0.1 * (time * 0.05 + F64(number)).sin()
    glow(pen, spot, 420.0 * size, look_of(scrap.quirk).color)
    pen.global_alpha = 1
    paper(pen, scrap, number, spot, size, tilt: 0.35 * (time * 0.02 + F64(number) * 1.7).sin())
  }
}

// The dots stay where they are on the floor, and the scrap passes over them.
fn path_ahead(pen: Pen, scrap: Scrap, time: F64, dots: Int, size: F64) {
  color = look_of(scrap.quirk).color
  for step in 1..=dots {
    tick = (tick_of(time) / ticks_between_dots + step) * ticks_between_dots
    pen.global_alpha = 0.6 * (1.0 - (F64(tick) - time) / F64(dots * ticks_between_dots))
    dot(pen, spot_of(scrap.drift.at(tick)), 17.0 * size, color)
  }
}

// A torn piece of paper with its quirk's glyph on it. Each number is torn in its own way.
pub fn paper(pen: Pen, scrap: Scrap, number: Int, spot: Spot, size: F64, tilt: F64 = 0.0) {
  look = look_of(scrap.quirk)
  pen.save()
  pen.translate(spot.x, spot.y)
  pen.rotate(tilt)
  pen.scale(size, size)
  pen.begin_path()
  for corner in 0..12 {
    length = (if corner % 3 == 0 { 1.05 } else { 0.76 }) + scatter(number, corner) * 0.2
    tip = toward((F64(corner) + 1.5) / 12.0 * tau, paper_radius * length)
    pen.line_to(tip.x, tip.y)
  }

  pen.fill_style = look.color
  pen.fill()
  pen.scale(10.5, 10.5)
  pen.stroke_style = ink
  pen.line_width = 2.1
  pen.stroke(Path2D(look.glyph))
  pen.restore()
}
