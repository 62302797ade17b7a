// The paths that scraps drift along. A scrap's place depends only on the time, so any moment can be
// drawn again, or looked ahead to.
import ./geometry { Point, degree, full_turn, hall_radius, polar }

// The rules count time in ticks.
pub const ticks_a_second = 50

// An arm turns by `speed` at each tick, starting from `angle`.
pub data Arm { length: Int = 0, angle: Int = 0, speed: Int = 0 }
  where 0 <= length <= hall_radius and -degree <= speed <= degree and 0 <= angle < full_turn

// One arm turns about `center`, and a second turns about the tip of the first. Between them they
// can trace a circle, an oval, a straight swing or a flower.
pub data Drift { center: Point = Point {}, sweep: Arm = Arm {}, curl: Arm = Arm {} }
  where -hall_radius <= center.x <= hall_radius and -hall_radius <= center.y <= hall_radius

pub fn Drift.at(self, tick: Int) -> Point {
  @center.plus(@sweep.tip_at(tick)).plus(@curl.tip_at(tick))
}

// Every arm is back where it began after `full_turn` ticks, so no tick is too large.
fn Arm.tip_at(self, tick: Int) -> Point { polar(@length, @angle + @speed * (tick % full_turn)) }

// The same path, shrunk toward the middle of the hall.
pub fn Drift.scaled(self, percent: Int) -> Drift {
  Drift {
    center: Point { x: @center.x * percent / 100, y: @center.y * percent / 100 },
    sweep: Arm { ..@sweep, length: @sweep.length * percent / 100 },
    curl: Arm { ..@curl, length: @curl.length * percent / 100 },
  }
}
