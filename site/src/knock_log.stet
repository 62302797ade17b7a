// A round written down as its knocks, and played again from them. The same knocks always give the
// same chains, so they're all that a link or an unfinished round has to hold.
import json { Json }
import ./burst { Burst }
import ./geometry { Point }
import ./hall { Hall }
import ./round { Round }

// One that's read from text may have any numbers in it.
pub data Knock { tick: Int, x: Int, y: Int }
pub Knock is Json

pub fn knocks_of(round: Round) -> List<Knock> {
  claim every burst in round.bursts { not burst.is_knock() or result.has(knock_at(burst)) }
  claim every knock in result {
    any burst in round.bursts { burst.is_knock() and knock_at(burst) == knock }
  }

  round.bursts.filter(burst => burst.is_knock()).map(knock_at)
}

fn knock_at(burst: Burst) -> Knock {
  Knock { tick: burst.tick, x: burst.center.x, y: burst.center.y }
}

// The round just after the last of these knocks. This is none if any of them breaks the rules.
pub fn play(hall: Hall, knocks: [Knock]) -> Round? {
  var round = Round(hall.scraps())
  for knock in knocks {
    if not run_to(edit round, knock.tick) { return none }
    if not round.knock(try floor_place(knock.x, knock.y)) { return none }
  }

  round
}

// Only a chain is run tick by tick, so a long wait costs nothing. Returns false if `tick` has
// passed, or is so late that it might overflow. An i32 holds about 16 months of ticks.
pub fn run_to(edit round: Round, tick: Int) -> Bool {
  target = i32.of(tick) else return false
  while round.now < tick and not round.is_quiet() { round.advance() }

  round.now == tick or round.skip_to(target)
}

pub fn finish_chain(edit round: Round) {
  while not round.is_quiet() { round.advance() }
}

// The small type keeps out numbers that would overflow.
pub fn floor_place(x: Int, y: Int) -> Point? {
  place = Point { x: try i16.of(x), y: try i16.of(y) }
  if place.is_on_floor() { place } else { none }
}

pub proof fn has_each_knock(one: Round, other: Round) {
  require knocks_of(one) == knocks_of(other)
  claim every burst in one.bursts { not burst.is_knock() or other.bursts.has(burst) }

  // A knock inherits nothing, so its tick and place are all there is to it.
  prove every burst in one.bursts {
    not burst.is_knock() or burst == Burst { tick: burst.tick, center: burst.center }
  }
}
