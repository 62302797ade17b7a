// The round that's being played, and its clock.
import ./drift { ticks_a_second }
import ./geometry { Point }
import ./hall { Hall }
import ./round { Round }

pub var hall = Hall.charms
pub var round = Round(Hall.charms.scraps())

// Where the broom is held. It's always on the floor.
pub var aim = Point {}

// The part of a tick that has passed since the round's last whole one.
var spare = 0.0

pub fn time() -> F64 { F64(@round.now) + @spare }

pub fn aim_at(place: Point) {
  if place.is_on_floor() { @aim = place }
}

pub fn knock(place: Point) {
  aim_at(place)
  _ = @round.knock(place)
}

pub fn pass(seconds: F64) {
  @spare += seconds * F64(ticks_a_second)
  while @spare >= 1.0 {
    @spare -= 1.0
    @round.advance()
  }
}
