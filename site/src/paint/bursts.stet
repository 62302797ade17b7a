// Bursts, and the threads that they leave from each scrap to the one that set it off. What's drawn
// depends only on the round and the time, so a replay looks just as the game did.
import browser
import math { tau }
import ../burst { Burst }
import ../look { color_of, look_of }
import ../round { Round }
import ../shape { Shape }
import ./pen { Pen, Spot, dot, glow, hoop, keep_to_floor, line, scatter, spot_of, tick_of, toward }

// A ring takes this many ticks to fade once it's spent, and the flash of a scrap lasts this many.
const fading_ticks = 16.0
const flash_ticks = 44.0

pub fn paint(pen: Pen, round: Round, time: F64) {
  pen.save()
  keep_to_floor(pen)
  pen.global_composite_operation = :lighter
  for index, burst in round.bursts {
    age = time - F64(burst.tick)
    color = color_of(round, burst)
    rings(pen, burst, time - F64(burst.ring_tick()), color)
    if 0.0 <= age < flash_ticks { flash(pen, spot_of(burst.center), index, age, color) }
  }

  pen.restore()
}

// A thread has the color of the quirk that was passed along it.
pub fn threads(pen: Pen, round: Round, time: F64) {
  for burst in round.bursts {
    age = time - F64(burst.tick)
    if age < 0.0 { break }
    spot = spot_of(burst.center)
    pen.global_alpha = max(0.3, 0.9 - age / 120.0)
    dot(pen, spot, 38.0, color_of(round, burst))
    trigger = burst.trigger else continue
    parent = round.bursts[trigger.parent]
    line(pen, spot_of(parent.center), spot, color_of(round, parent), 16.0)
  }
}

fn radius_at(shape: Shape, age: F64) -> F64 {
  tick = tick_of(age)
  (before, after) = (F64(shape.radius_at(tick)), F64(shape.radius_at(tick + 1)))
  before + (after - before) * (age - F64(tick))
}

pub fn rings(pen: Pen, burst: Burst, age: F64, color: Str, weight: F64 = 1.0) {
  shape = burst.shape
  fade = min(1.0, 1.0 - (age - F64(shape.lifetime())) / fading_ticks)
  if age < 0.0 or fade <= 0.0 { return }
  radius = radius_at(shape, age)

  // The wake lies where the ring has just been, so it's outside one that's rushing inward.
  wake = (radius - radius_at(shape, age - 9.0)).clamp(-260.0, 260.0)

  // Many rings are each drawn fainter, or together they would white out the hall.
  strength = fade / F64(shape.hearts.size).pow(0.4)
  for heart in shape.hearts {
    center = spot_of(burst.center.plus(heart))
    pen.global_alpha = 0.1 * strength
    hoop(pen, center, radius - wake / 2.0, color, wake.abs() + 90.0)
    pen.global_alpha = 0.85 * strength
    hoop(pen, center, radius, color, 24.0 * weight)
    beads(pen, burst, center, radius, age)
  }
}

// The quirks that a burst inherited ride round its ring like a comet, with the oldest in front.
fn beads(pen: Pen, burst: Burst, center: Spot, radius: F64, age: F64) {
  for position, quirk in burst.inherited {
    angle = F64(burst.tick) + age * 0.035 - F64(position) * 0.15
    dot(pen, center + toward(angle, radius), min(44.0, radius / 10.0), look_of(quirk).color)
  }
}

fn flash(pen: Pen, center: Spot, index: Int, age: F64, color: Str) {
  left = 1.0 - age / flash_ticks
  pen.global_alpha = left * left * left
  glow(pen, center, 620.0, color)
  glow(pen, center, 260.0, "#ffffff")
  pen.global_alpha = left
  for spark in 0..12 {
    angle = (F64(spark) + scatter(index, spark)) / 12.0 * tau
    distance = (250.0 + 450.0 * scatter(spark, index)) * (1.0 - left * left * left)
    tail = center + toward(angle, distance * (1.0 - 0.3 * left))
    line(pen, tail, center + toward(angle, distance), color, 12.0 + 22.0 * left)
  }
}
