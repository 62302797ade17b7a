// The round that's being played, and its clock.
import ./drift { ticks_a_second }
import ./hall { Hall }
import ./round { Round }

pub var hall = Hall.charms
pub var round = Round(Hall.charms.scraps())

// The part of a tick that has passed since the round's last whole one.
var spare = 0.0

pub fn time() -> F64 { F64(@round.now) + @spare }

pub fn pass(seconds: F64) {
  @spare += seconds * F64(ticks_a_second)
  while @spare >= 1.0 {
    @spare -= 1.0
    @round.advance()
  }
}
