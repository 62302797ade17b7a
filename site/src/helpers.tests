// Small rounds that are easy to work out by hand.
import ./burst { Scrap }
import ./drift { Drift }
import ./geometry { Point }
import ./round { Round }
import ./shape { Quirk }

pub fn still(quirk: Quirk, x: Int, y: Int = 0) -> Scrap {
  Scrap { quirk, drift: Drift { center: Point { x, y } } }
}

pub fn knock_and_settle(edit round: Round, x: Int, y: Int = 0) {
  expect round.knock(Point { x, y })
  while not round.is_quiet() { round.advance() }
}
