// Sample rounds for tests to start from.
import ./burst { Scrap }
import ./drift { Drift }
import ./geometry { Point }
import ./hall { Hall }
import ./round { Round }
import ./shape { Quirk }

pub fn still(quirk: Quirk, x: Int, y: Int = 0) -> Scrap {
  Scrap { quirk, drift: Drift { center: Point { x, y } } }
}

pub fn knock_and_settle(edit round: Round, x: Int, y: Int = 0) {
  expect round.knock(Point { x, y })
  while not round.is_quiet() { round.advance() }
}

// Plays a hall with these knocks, each of which is a tick, an x and a y.
pub fn played(hall: Hall, knocks: [(Int, Int, Int)]) -> Round {
  var round = Round(hall.scraps())
  for (tick, x, y) in knocks {
    while round.now < tick { round.advance() }
    expect round.now == tick
    knock_and_settle(edit round, x, y: y)
  }

  round
}

// These were found by a search. A change to the rules or the halls may need new ones.
pub fn winning_knocks(hall: Hall) -> List<(Int, Int, Int)> {
  match hall {
    :charms => [(602, 1410, -680), (1076, 2310, -1170)]
    :patience => [(1081, 110, -190), (2009, -1110, -1180), (2140, -260, 530)]
    :copying => [(1201, -700, 560), (1947, 870, -600)]
    :botany => [(961, 1030, -30), (1428, -2840, -1610)]
    :dueling => [(781, -250, -350), (1540, -50, 1460), (1794, 960, -110)]
    :potions => [(903, 700, 190), (1762, -10, -730), (2203, 240, 620)]
    :astronomy => [(963, -1460, -2750), (2080, 1120, 1700), (2317, -1970, 2460)]
    :detention => [(903, 280, -1550), (1800, -1840, -1820)]
    :exams => [(602, -1520, -1320), (1255, -1320, 1490), (1706, 2580, 770)]
  }
}

// Each of these clears its hall alone, and so earns three stars.
pub table perfect_knock(hall: Hall) -> (Int, Int, Int) {
  :charms    => (687, -640, 2800)
  :patience  => (690, -1020, -400)
  :copying   => (972, -2390, -1670)
  :botany    => (856, -2910, 2310)
  :dueling   => (320, -1680, 2780)
  :potions   => (154, -1420, -950)
  :astronomy => (530, -2520, 210)
  :detention => (682, 1530, -2290)
  :exams     => (219, -2890, 540)
}
