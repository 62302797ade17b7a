// A finished round, written so that it can go in a link. The same knocks always give the same
// chains, so a link holds only the hall, a checksum and the knocks, as in
// "charms-1a2b3c4d_0.2000.3000_410.-50.900".
import crc
import ./geometry { Point }
import ./hall { Hall }
import ./round { Round }

pub data Sweep { hall: Hall, round: Round }

pub fn write(hall: Hall, round: Round) -> Text {
  // The checksum comes before the knocks, so a link that's cut short can't lose it.
  var text = "{hall.name}-{checksum(round)}"
  for burst in round.bursts {
    if burst.is_knock() { text.add("_{burst.tick}.{burst.center.x}.{burst.center.y}") }
  }

  text
}

// It covers what the knocks set off too, so it also shows if the rules or the hall have changed.
fn checksum(round: Round) -> Text {
  var sum: u32 = 0
  for burst in round.bursts {
    cause = burst.trigger.map(trigger => "{trigger.scrap}.{trigger.parent}") else "knock"
    sum = crc.crc32(sum, "{burst.tick}.{burst.center.x}.{burst.center.y}.{cause}_")
  }

  sum.hex(8)
}

// The knocks are played again under the rules. This is none unless they make a whole round, which
// matches the checksum.
pub fn read(text: Str) -> Sweep? {
  // Whatever a link shows is a finished round, whose hall and checksum the link itself gives.
  claim if result is some(sweep) {
    sweep.round.is_over() and text.starts_with("{sweep.hall.name}-{checksum(sweep.round)}_")
  }

  (heading, knocks) = text.cut('_')
  (name, some(expected)) = heading.cut('-') else return none
  hall = try Hall.from_name(name)
  var round = Round(hall.scraps())
  for knock in (try knocks).split('_') {
    (tick, place) = try read_knock(knock)
    if not round.skip_to(tick) or not round.knock(place) { return none }
    while not round.is_quiet() { round.advance() }
  }

  if expected != checksum(round) { return none }
  if round.is_over() { Sweep { hall, round } } else { none }
}

// The small types keep out numbers that would overflow. An i32 holds over a year of ticks.
fn read_knock(text: Str) -> (i32, Point)? {
  [tick, x, y] = text.split('.').list() else return none
  place = Point { x: try i16.of(try x.to_int()), y: try i16.of(try y.to_int()) }
  (try i32.of(try tick.to_int()), place)
}
