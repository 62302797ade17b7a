// The kinds of path that a hall's scraps can follow.
import random { Rng }
import ./drift { Arm, Drift }
import ./geometry { Point, degree, full_turn, polar }

// No path goes further than this from the middle, which keeps every scrap clear of the wall.
const outer_limit = 4100

// An arm of this length moves its tip by one unit when it turns by one unit.
const radian = 57_296

pub type Pattern = eddies | ovals | swings | processions | orbits | petals | medley

// The path of scrap `number`, in a hall of `count`.
pub fn Pattern.drift(self, number: Int, count: Int, edit rng: Rng) -> Drift {
  match self {
    :eddies => eddy(edit rng)
    :ovals => oval(edit rng, breadth: rng.between(35, 70))
    :swings => oval(edit rng, breadth: 0)
    :processions => procession(number)
    :orbits => orbit(number, count, edit rng)
    :petals => petal(number, edit rng)
    :medley => Pattern.all[number % Int(Pattern.medley)].drift(number, count, edit rng)
  }
}

// The turning speed that moves the tip of an arm by `pace` in a tick.
fn speed_for(length: Int, pace: Int) -> Int { pace * radian / length }

fn either_way(edit rng: Rng) -> Int {
  if rng.chance(0.5) { 1 } else { -1 }
}

// A middle for a path that strays up to `extent` from it.
fn center_for(extent: Int, edit rng: Rng) -> Point {
  room = outer_limit - extent
  polar(rng.between(room / 2, room), rng.below(full_turn))
}

// A circle somewhere on the floor.
fn eddy(edit rng: Rng) -> Drift {
  length = rng.between(1600, 2500)
  speed = speed_for(length, rng.between(5, 8)) * either_way(edit rng)
  Drift {
    center: center_for(length, edit rng),
    sweep: Arm { length, angle: rng.below(full_turn), speed },
  }
}

// `breadth` is a percentage of the oval's length, so at 0 it's a straight swing.
fn oval(edit rng: Rng, breadth: Int = 0) -> Drift {
  extent = rng.between(2600, 3700)
  length = extent * (100 + breadth) / 200
  speed = speed_for(extent, rng.between(7, 10)) * either_way(edit rng)
  Drift {
    center: center_for(extent, edit rng),
    sweep: Arm { length, angle: rng.below(full_turn), speed },
    curl: Arm { length: extent - length, angle: rng.below(full_turn), speed: -speed },
  }
}

// Scraps follow one another round five loops, each of which has its own pace.
fn procession(number: Int) -> Drift {
  (file, place) = (number % 5, number / 5)
  speed = speed_for(1950, 5) + file * 17
  Drift {
    center: polar(2100, file * 72 * degree - 90 * degree),
    sweep: Arm { length: 1950, angle: (file * 100 + place * 27) * degree % full_turn, speed },
  }
}

// Circles about the middle, like planets, which turn opposite ways by turns.
fn orbit(number: Int, count: Int, edit rng: Rng) -> Drift {
  // The outer rings are longer, so they get more of the scraps.
  ring = (6.0 * (F64(number + 1) / F64(count)).sqrt()).ceil().to_int_clamped(1, 6)
  length = 400 + ring * 600
  speed = speed_for(length, rng.between(4, 9)) * (if ring % 2 == 0 { 1 } else { -1 })
  Drift { sweep: Arm { length, angle: rng.below(full_turn), speed } }
}

// A flower of five petals, drawn large or small.
fn petal(number: Int, edit rng: Rng) -> Drift {
  (length, curl) = if number % 3 == 0 { (1500, 1000) } else { (2750, 1300) }
  speed = rng.between(45, 65)
  start = rng.below(full_turn)
  Drift {
    sweep: Arm { length, angle: start, speed },
    curl: Arm { length: curl, angle: (-4 * start).floor_mod(full_turn), speed: -4 * speed },
  }
}
