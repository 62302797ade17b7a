// A slow, plain model of a round's tree, and the rounds that the tree is tried on. It reads only
// the bursts, and shares no code with family.stet or report.stet.
import ./geometry { Point }
import ./hall { Hall }
import ./round { Round }
import ./samples { knock_and_settle, perfect_knock, played, winning_knocks }
import ./words

// `node` and `parent` are positions in the round's bursts. Each leaf has a column to itself.
pub data Kin {
  node: Int,
  parent: Int?,
  name: Text,
  depth: Int,
  descendants: Int,
  first_column: Int,
  columns: Int,
}

// Each burst comes before those that it set off, as in an outline.
pub fn kin_of(round: Round) -> List<Kin> { offspring(round, none, 0, 0) }

fn offspring(round: Round, parent: Int?, depth: Int, from_column: Int) -> List<Kin> {
  var found = List<Kin>(), first_column = from_column, knocks = 0
  for node, burst in round.bursts {
    if burst.trigger?.parent != parent { continue }
    if burst.trigger is none { knocks += 1 }
    name = burst.trigger.map(trigger => words.scrap_name(trigger.scrap)) else "Knock {knocks}"
    below = offspring(round, node, depth + 1, first_column)
    columns = max(1, below.count(kin => kin.descendants == 0))
    found.push(Kin { node, parent, name, depth, descendants: below.size, first_column, columns })
    found.extend(below)
    first_column += columns
  }

  found
}

pub fn Kin.row_text(self) -> Text {
  if @descendants == 0 { @name } else { "{@name} +{@descendants}" }
}

// Each hall cleared in one knock and in several, and a large loss whose first knock misses.
pub fn large_sweeps() -> List<(Hall, Round)> {
  Hall.all.map(hall => (hall, played(hall, [perfect_knock(hall)])))
    + Hall.all.map(hall => (hall, played(hall, winning_knocks(hall))))
    + [(Hall.potions, played(:potions, [(0, 4450, 0), (400, -4450, 0), (800, 0, 4450)]))]
}

// A knock for a test to generate, after a wait of some ticks.
pub data Swing { wait: u8, x: i8, y: i8 }

pub fn swept(hall: Hall, swings: (Swing, Swing, Swing)) -> Round {
  var round = Round(hall.scraps())
  for swing in [swings.0, swings.1, swings.2] {
    if round.is_over() { break }
    expect round.skip_to(i32(round.now + Int(swing.wait) * 5))
    knock_and_settle(edit round, Int(swing.x) * 24, y: Int(swing.y) * 24)
  }

  round
}

// Where the family tree should put things. It's centered, and fills up to 9,200 by 8,200 units.
pub data Grid { columns: F64, last_row: F64, width: F64, height: F64 }

pub fn grid_of(model: [Kin]) -> Grid {
  columns = F64(model.count(kin => kin.descendants == 0))
  last_row = F64(model.map(kin => kin.depth).max() else 0)
  (width, height) = (min(9200.0 / columns, 1100.0), min(8200.0 / max(last_row, 1.0), 1300.0))
  Grid { columns, last_row, width, height }
}

pub fn Grid.place_of(self, kin: Kin) -> Point {
  x = (F64(kin.first_column) + (F64(kin.columns) - @columns) / 2.0) * @width
  y = (F64(kin.depth) - @last_row / 2.0) * @height
  Point { x: x.round().to_int_clamped(-9999, 9999), y: y.round().to_int_clamped(-9999, 9999) }
}
