// A finished round, written so that it can go in a link. The same knocks always give the same
// chains, so a link holds only the hall and the knocks, as in "charms_0.2000.3000_410.-50.900".
import ./geometry { Point }
import ./hall { Hall }
import ./round { Round }

pub data Sweep { hall: Hall, round: Round }

pub fn write(hall: Hall, round: Round) -> Text {
  var text = Text(hall.name)
  for burst in round.bursts {
    if burst.is_knock() { text.add("_{burst.tick}.{burst.center.x}.{burst.center.y}") }
  }

  text
}

// The knocks are played again under the rules. This is none unless they make a whole round.
pub fn read(text: Str) -> Sweep? {
  (name, knocks) = text.cut('_')
  hall = try Hall.from_name(name)
  var round = Round(hall.scraps())
  for knock in (try knocks).split('_') {
    (tick, place) = try read_knock(knock)
    if not round.skip_to(tick) or not round.knock(place) { return none }
    while not round.is_quiet() { round.advance() }
  }

  if round.is_over() { Sweep { hall, round } } else { none }
}

// The small types keep out numbers that would overflow. An i32 holds over a year of ticks.
fn read_knock(text: Str) -> (i32, Point)? {
  [tick, x, y] = text.split('.').list() else return none
  place = Point { x: try i16.of(try x.to_int()), y: try i16.of(try y.to_int()) }
  (try i32.of(try tick.to_int()), place)
}
