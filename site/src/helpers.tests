// Rounds for tests to start from.
import ./burst { Scrap }
import ./drift { Drift }
import ./geometry { Point }
import ./hall { Hall }
import ./round { Round }
import ./shape { Quirk }

pub fn still(quirk: Quirk, x: Int, y: Int = 0) -> Scrap {
  Scrap { quirk, drift: Drift { center: Point { x, y } } }
}

pub fn knock_and_settle(edit round: Round, x: Int, y: Int = 0) {
  expect round.knock(Point { x, y })
  while not round.is_quiet() { round.advance() }
}

// Plays a hall with these knocks, each of which is a tick, an x and a y.
pub fn played(hall: Hall, knocks: [(Int, Int, Int)]) -> Round {
  var round = Round(hall.scraps())
  for (tick, x, y) in knocks {
    while round.now < tick { round.advance() }
    knock_and_settle(edit round, x, y: y)
  }

  round
}

// These were found by a search. A change to the rules or the halls may need new ones.
pub fn winning_knocks(hall: Hall) -> List<(Int, Int, Int)> {
  match hall {
    :charms => [(1021, 1320, 1210), (1388, -1430, -1020)]
    :patience => [(1081, 110, -190), (1579, 1340, 450), (1716, -70, 760)]
    :copying => [(1308, -400, 690), (1972, 610, 400), (2480, -3010, 910)]
    :grammar => [(1143, 2930, -20), (1676, -2280, 2120)]
    :dueling => [(903, -570, -270), (1685, -1190, 710)]
    :botany => [(747, 240, 960), (1116, -3330, 10), (1362, -860, -2350)]
    :astronomy => [(586, -2970, -540), (1315, 390, -1510), (1424, -3760, -1080)]
    :detention => [(1519, -1020, 1010), (1983, -2750, 1440)]
    :exams => [(1128, 680, -990), (2175, -700, -1940)]
  }
}
