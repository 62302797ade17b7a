// The round that's being played, and its clock.
import ./drift { ticks_a_second }
import ./geometry { Point }
import ./hall { Hall }
import ./review
import ./round { Round }

const hurry_speed = 4.0

// The last sparks are given this many ticks to fade before the review opens.
const closing_ticks = 40

pub var hall = Hall.charms
pub var round = Round(Hall.charms.scraps())

// Where the broom is held. It's always on the floor.
pub var aim = Point {}

pub var is_paused = false
var is_hurrying = false

// The part of a tick that has passed since the round's last whole one.
var spare = 0.0

pub live is_hurried = @is_hurrying and not @is_paused

pub fn start(chosen: Hall) {
  review.close()
  @hall = chosen
  @round = Round(chosen.scraps())
  @spare = 0.0
  @is_paused = false
  @is_hurrying = false
  Window.focus("hall")
}

pub fn toggle_pause() { @is_paused = not @is_paused }

pub fn toggle_hurry() {
  @is_hurrying = not @is_hurried
  @is_paused = false
}

pub fn time() -> F64 { F64(@round.now) + @spare }

pub fn aim_at(place: Point) {
  if place.is_on_floor() { @aim = place }
}

// A knock brings back the ordinary pace, so that its chain can be watched.
pub fn knock(place: Point) {
  aim_at(place)
  if not @round.knock(place) { return }
  @is_paused = false
  @is_hurrying = false
}

pub fn pass(seconds: F64) {
  if @is_paused { return }
  @spare += seconds * F64(ticks_a_second) * (if @is_hurrying { hurry_speed } else { 1.0 })
  while @spare >= 1.0 {
    @spare -= 1.0
    @round.advance()
  }

  if @round.is_over()
      and @round.bursts.all(burst => burst.last_tick() + closing_ticks <= @round.now) {
    review.open(@round)
  }
}
