// Sample rounds for tests to start from.
import ./burst { Scrap }
import ./drift { Drift }
import ./geometry { Point }
import ./hall { Hall }
import ./round { Round }
import ./shape { Quirk }

pub fn still(quirk: Quirk, x: Int, y: Int = 0) -> Scrap {
  Scrap { quirk, drift: Drift { center: Point { x, y } } }
}

pub fn knock_and_settle(edit round: Round, x: Int, y: Int = 0) {
  expect round.knock(Point { x, y })
  while not round.is_quiet() { round.advance() }
}

// Plays a hall with these knocks, each of which is a tick, an x and a y.
pub fn played(hall: Hall, knocks: [(Int, Int, Int)]) -> Round {
  var round = Round(hall.scraps())
  for (tick, x, y) in knocks {
    while round.now < tick { round.advance() }
    expect round.now == tick
    knock_and_settle(edit round, x, y: y)
  }

  round
}

// These were found by a search. A change to the rules or the halls may need new ones.
pub fn winning_knocks(hall: Hall) -> List<(Int, Int, Int)> {
  match hall {
    :charms => [(602, 1410, -680), (1076, 2310, -1170)]
    :patience => [(1081, 110, -190), (2009, -1110, -1180), (2140, -260, 530)]
    :copying => [(1201, -700, 560), (1947, 870, -600)]
    :botany => [(961, 1030, -30), (1428, -2840, -1610)]
    :dueling => [(781, -250, -350), (1540, -50, 1460), (1794, 960, -110)]
    :potions => [(903, 700, 190), (1762, -10, -730), (2203, 240, 620)]
    :astronomy => [(963, -1460, -2750), (2080, 1120, 1700), (2317, -1970, 2460)]
    :detention => [(903, 280, -1550), (1800, -1840, -1820)]
    :exams => [(602, -1520, -1320), (1255, -1320, 1490), (1706, 2580, 770)]
  }
}

// Each of these clears its hall alone, and so earns three stars.
pub table perfect_knock(hall: Hall) -> (Int, Int, Int) {
  :charms    => (687, -640, 2800)
  :patience  => (690, -1020, -400)
  :copying   => (972, -2390, -1670)
  :botany    => (856, -2910, 2310)
  :dueling   => (320, -1680, 2780)
  :potions   => (154, -1420, -950)
  :astronomy => (530, -2520, 210)
  :detention => (682, 1530, -2290)
  :exams     => (219, -2890, 540)
}

// These are places in the first hall, named for the scraps that a knock there at tick 0 clears.
pub const clears_all = Point { x: 2000, y: 3000 }
pub const clears_eight = Point { x: -1000, y: -2000 }

// These knocks by the wall lose in any hall.
pub const misses = [(0, 4450, 0), (80, 4450, 0), (160, 4450, 0)]

// A finished round that several tests use. Its link is written out, just as it would be shared.
pub data Sample { hall: Hall, knocks: List<(Int, Int, Int)>, link: Text }

pub fn Sample.round(self) -> Round { played(@hall, @knocks) }

pub fn Sample.address(self) -> Text { "/?sweep={@link}" }

pub const quick_win = Sample {
  hall: :charms,
  knocks: [(0, 2000, 3000)],
  link: "charms-d6978237_0.2000.3000",
}

pub const won_in_two = Sample {
  hall: :charms,
  knocks: winning_knocks(:charms),
  link: "charms-db125e3f_602.1410.-680_1076.2310.-1170",
}

pub const won_in_three = Sample {
  hall: :charms,
  knocks: [(0, 4450, 0), (602, 1410, -680), (1076, 2310, -1170)],
  link: "charms-1d5d767f_0.4450.0_602.1410.-680_1076.2310.-1170",
}

// The first knock clears 8 scraps, and the other two miss.
pub const loss = Sample {
  hall: :charms,
  knocks: [(0, -1000, -2000), (250, 4450, 0), (300, 4450, 0)],
  link: "charms-d015c8f9_0.-1000.-2000_250.4450.0_300.4450.0",
}

pub const copying_win = Sample {
  hall: :copying,
  knocks: winning_knocks(:copying),
  link: "copying-42e96e7b_1201.-700.560_1947.870.-600",
}

pub const potions_win = Sample {
  hall: :potions,
  knocks: [perfect_knock(:potions)],
  link: "potions-dd186006_154.-1420.-950",
}

pub const astronomy_win = Sample {
  hall: :astronomy,
  knocks: winning_knocks(:astronomy),
  link: "astronomy-2b3690ac_963.-1460.-2750_2080.1120.1700_2317.-1970.2460",
}

// This has the largest tree.
pub const exams_win = Sample {
  hall: :exams,
  knocks: winning_knocks(:exams),
  link: "exams-9ba6591f_602.-1520.-1320_1255.-1320.1490_1706.2580.770",
}

// It leaves one scrap.
pub const exams_loss = Sample {
  hall: :exams,
  knocks: [(602, -1520, -1320), (1255, -1320, 1490), (1706, 4450, 0)],
  link: "exams-0b630d9f_602.-1520.-1320_1255.-1320.1490_1706.4450.0",
}
