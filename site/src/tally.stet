// Figures that are worked out from a round, for the page to show.
import ./burst { Burst }
import ./geometry { Point }
import ./round { Round }

// How many scraps each knock's chain has cleared.
pub fn hauls(round: Round) -> List<Int> { hauls_at(round, round.now) }

// The same, as it stood at `tick`. The broom waits for a chain to end, so a knock's bursts all come
// before the next knock.
pub fn hauls_at(round: Round, tick: Int) -> List<Int> {
  var counts = List<Int>()
  for burst in round.bursts {
    if burst.tick > tick { break }
    if burst.is_knock() { counts.push(0) } else { counts[counts.size - 1] += 1 }
  }

  counts
}

// The scraps that the broom's own ring would touch, if it were knocked at `place` now.
pub fn within_reach(round: Round, place: Point) -> List<Int> {
  knock = Burst { tick: round.now, center: place }
  var numbers = List<Int>()
  for number, scrap in round.scraps {
    if round.burst_of[number] is not none { continue }
    for tick in knock.tick + 1..=knock.last_tick() {
      if knock.touches(scrap.drift.at(tick), tick) {
        numbers.push(number)
        break
      }
    }
  }

  numbers
}
