// A finished round, written so that it can go in a link. It holds the hall, a checksum and the
// knocks, as in "charms-1a2b3c4d_0.2000.3000_410.-50.900".
import crc
import ./hall { Hall }
import ./knock_log { Knock, finish_chain, knocks_of }
import ./round { Round }

pub data Sweep { hall: Hall, round: Round }

pub fn write(hall: Hall, round: Round) -> Text {
  // The checksum comes before the knocks, so a link that's cut short can't lose it.
  var text = "{hall.name}-{checksum(round)}"
  for knock in knocks_of(round) { text.add("_{knock.tick}.{knock.x}.{knock.y}") }

  text
}

// It covers what the knocks set off too, so it also shows if the rules or the hall have changed.
fn checksum(round: Round) -> Text {
  var sum: u32 = 0
  for burst in round.bursts {
    cause = burst.trigger.map(trigger => "{trigger.scrap}.{trigger.parent}") else "knock"
    sum = crc.crc32(sum, "{burst.tick}.{burst.center.x}.{burst.center.y}.{cause}_")
  }

  sum.hex(8)
}

// The knocks are played again under the rules. This is none unless they make a whole round, which
// matches the checksum.
pub fn read(text: Str) -> Sweep? {
  // Whatever a link shows is a finished round, whose hall and checksum the link itself gives.
  claim if result is some(sweep) {
    sweep.round.is_over() and text.starts_with("{sweep.hall.name}-{checksum(sweep.round)}_")
  }

  (heading, some(written)) = text.cut('_') else return none
  (name, some(expected)) = heading.cut('-') else return none
  hall = try Hall.from_name(name)
  var knocks = List<Knock>()
  for knock in written.split('_') { knocks.push(try read_knock(knock)) }

  var round = try knock_log.play(hall, knocks)
  finish_chain(edit round)
  if round.is_over() and expected == checksum(round) { Sweep { hall, round } } else { none }
}

fn read_knock(text: Str) -> Knock? {
  [tick, x, y] = text.split('.').list() else return none
  Knock { tick: try tick.to_int(), x: try x.to_int(), y: try y.to_int() }
}
