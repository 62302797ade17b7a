import ./hall { Hall }
import ./kin { Swing, kin_of, swept }
import ./samples { knock_and_settle, still }

test "each knock is credited with its own chain" {
  var round = Round([still(:wider, 900), still(:wider, 1800), still(:wider, -3000)])
  expect hauls(round).is_empty()
  for x in [0, 0, -3000] { knock_and_settle(edit round, x) }
  expect hauls(round) == [2, 0, 1]
}

test "in any round, the hauls agree with the tree" (hall: Hall, swings: (Swing, Swing, Swing)) {
  round = swept(hall, swings)
  expect hauls(round) == kin_of(round).filter(kin => kin.depth == 0).map(kin => kin.descendants)
}

test "the scraps marked as in reach all burst, and the broom touches no other" (
  hall: Hall,
  delay: u8,
  x: i8,
  y: i8,
) {
  var round = Round(hall.scraps())
  for _ in 0..delay { round.advance() }
  place = Point { x: Int(x) * 24, y: Int(y) * 24 }
  marked = within_reach(round, place)
  expect round.knock(place)
  while round.now < round.bursts[0].last_tick() { round.advance() }
  expect marked.all(number => round.burst_of[number] is not none)
  for burst in round.bursts {
    if burst.trigger is some(trigger) and trigger.parent == 0 { expect marked.has(trigger.scrap) }
  }
}

test "the hauls at an earlier tick are those that the round had then" (
  hall: Hall,
  swings: (Swing, Swing, Swing),
) {
  finished = swept(hall, swings)
  var round = Round(hall.scraps())
  while round.now <= finished.now {
    for burst in finished.bursts {
      if burst.is_knock() and burst.tick == round.now { expect round.knock(burst.center) }
    }

    shown = hauls_at(finished, round.now)
    expect shown == hauls(round) and shown.sum() == round.cleared_count()
    round.advance()
  }
}
