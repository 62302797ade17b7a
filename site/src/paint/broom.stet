// The broom, and the marks that show what a knock would reach.
import browser
import ../geometry { Point }
import ../look { straw }
import ../round { Round }
import ../shape { plain }
import ../tally
import ./pen { Pen, Spot, dot, hoop, line, scatter, spot_at, spot_of }

const bounce_ticks = 24.0

// The broom fades while it waits, so that it doesn't hide the chain.
pub fn paint(pen: Pen, round: Round, aim: Point, time: F64, size: F64) {
  if round.can_knock() { reach(pen, round, aim, time, size) }
  pen.global_alpha = if round.can_knock() { 1.0 } else { 0.25 }
  broom(pen, spot_of(aim), size, 0.0)
}

// For a moment after each knock, the broom is seen pressed against the floor.
pub fn paint_strikes(pen: Pen, round: Round, time: F64, size: F64) {
  for burst in round.bursts {
    squash = 1.0 - (time - F64(burst.tick)) / bounce_ticks
    if not burst.is_knock() or not (0.0 < squash <= 1.0) { continue }
    pen.global_alpha = squash.sqrt()
    broom(pen, spot_of(burst.center), size, squash)
  }
}

// A cross is chalked where a knock was taken back.
pub fn paint_mark(pen: Pen, place: Point, size: F64) {
  pen.global_alpha = 0.9
  for slope in [-1.0, 1.0] {
    arm = Spot { x: 150.0, y: 150.0 * slope } * size
    line(pen, spot_of(place) - arm, spot_of(place) + arm, straw, 44.0 * size)
  }
}

fn reach(pen: Pen, round: Round, aim: Point, time: F64, size: F64) {
  radius = F64(plain.reach)
  pen.global_alpha = 0.05
  dot(pen, spot_of(aim), radius, straw)
  pen.global_alpha = 0.7
  pen.set_line_dash([50.0, 91.4])
  pen.line_dash_offset = -time * 1.5
  hoop(pen, spot_of(aim), radius, straw, 20.0 * size)
  pen.set_line_dash(List<F64>())
  pen.global_alpha = 1
  for number in tally.within_reach(round, aim) {
    hoop(pen, spot_at(round.scraps[number].drift, time), 255.0 * size, "#ffffff", 24.0 * size)
  }
}

// The tips of the bristles are at `foot`. They splay as `squash` goes from 0 to 1.
fn broom(pen: Pen, foot: Spot, size: F64, squash: F64) {
  neck = -400.0 + 130.0 * squash
  pen.save()
  pen.translate(foot.x, foot.y)
  pen.rotate(0.5 - 0.3 * squash)
  pen.scale(size, size)
  line(pen, Spot { y: neck }, Spot { y: neck - 820.0 }, "#a9713f", 54.0)
  line(pen, Spot { x: -10.0, y: neck }, Spot { x: -10.0, y: neck - 810.0 }, "#d9a468", 16.0)
  pen.line_width = 30
  for bristle in -6..=6 {
    splay = F64(bristle) * (24.0 + 20.0 * squash)
    pen.stroke_style = "hsl(41 72% {52.0 + scatter(bristle, 1) * 24.0}%)"
    pen.begin_path()
    pen.move_to(bristle * 6, neck)
    pen.quadratic_curve_to(splay * 0.9, neck * 0.6, splay, -50.0 * scatter(bristle, 2))
    pen.stroke()
  }

  line(pen, Spot { x: -54.0, y: neck + 20.0 }, Spot { x: 54.0, y: neck + 20.0 }, "#c2485a", 52.0)
  pen.restore()
}
