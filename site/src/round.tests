import ./drift { Arm, Drift }
import ./geometry { degree }
import ./hall { Hall }
import ./samples { knock_and_settle, still }

fn burst_of(round: Round, scrap: Int) -> Burst {
  round.bursts[round.burst_of[scrap] else panic("scrap {scrap} hasn't burst")]
}

// The scrap that set this one off, or none if the broom did.
fn culprit(round: Round, scrap: Int) -> Int? {
  trigger = burst_of(round, scrap).trigger else panic("a scrap's burst has a trigger")
  round.bursts[trigger.parent].trigger?.scrap
}

test "a knock sets off the scraps near it, with plain bursts" {
  var round = Round([still(:wider, 700), still(:slower, -500), still(:doubled, 0, y: 1100)])
  knock_and_settle(edit round, 0)
  expect round.burst_of == [2, 1, none]
  expect burst_of(round, 0).inherited == [] and burst_of(round, 0).shape == combine([])
  expect round.cleared_count() == 2 and round.knocks_used() == 1 and not round.is_over()
}

test "quirks are inherited in the order they were passed on" {
  var round =
    Round([still(:wider, 900), still(:slower, 1800), still(:doubled, 3000), still(:wider, 4200)])
  knock_and_settle(edit round, 0)
  expect burst_of(round, 3).inherited == [:wider, :slower, :doubled]
  expect burst_of(round, 3).shape == combine([:wider, :slower, :doubled])
  expect round.is_clear() and round.is_over()
}

test "a scrap's quirk widens the next burst, and not its own" {
  var round = Round([still(:wider, 700), still(:wider, 1900)])
  knock_and_settle(edit round, 0)
  expect round.cleared_count() == 1
}

test "a scrap inherits from the first burst to touch it, even if another began sooner" {
  var round = Round([still(:wider, 400, y: 650), still(:slower, 850, y: -100), still(:wider, 1150)])
  knock_and_settle(edit round, 0)
  expect burst_of(round, 0).tick < burst_of(round, 1).tick
  expect burst_of(round, 0).touches(Point { x: 1150 }, burst_of(round, 0).last_tick())
  expect culprit(round, 2) == 1 and burst_of(round, 2).inherited == [:slower]
}

test "when twins touch a scrap at once, the one with the lower number wins" {
  side = each(1, -1)
  var round = Round([
    still(:wider, 600, y: 400 * side),
    still(:slower, 600, y: -400 * side),
    still(:doubled, 1300),
  ])

  knock_and_settle(edit round, 0)
  expect burst_of(round, 1).touches(Point { x: 1300 }, burst_of(round, 2).tick)
  expect culprit(round, 2) == 0 and burst_of(round, 2).inherited == [:wider]
}

test "a scrap that drifts into a ring bursts where it was touched" {
  drift = Drift { sweep: Arm { length: 2000, speed: degree } }
  var round = Round([Scrap { quirk: :wider, drift }])
  knock_and_settle(edit round, 0, y: 2000)
  expect round.cleared_count() == 0
  for _ in 0..20 { round.advance() }
  knock_and_settle(edit round, 0, y: 2000)
  expect burst_of(round, 0).center == drift.at(burst_of(round, 0).tick)
}

test "there are three knocks, and one that misses counts" {
  var round = Round([still(:wider, 3000)])
  for _ in 0..3 { knock_and_settle(edit round, 0) }
  expect round.is_over() and not round.is_clear()
  expect not round.knock(Point { x: 3000 })
}

test "a knock is refused during a chain, off the floor, and once the hall is clear" {
  var round = Round([still(:wider, 0)])
  expect not round.knock(Point { x: 3300, y: 3300 })
  expect round.knock(Point { x: 3000 })
  expect not round.knock(Point {})
  while not round.is_quiet() { round.advance() }
  knock_and_settle(edit round, 0)
  expect not round.knock(Point {})
  expect round.knocks_used() == 2
}

test "a scrap's ring waits for its fuse, even when another scrap is right beside it" {
  var round = Round([still(:wider, 1020), still(:wider, 1030)])
  knock_and_settle(edit round, 0)
  expect burst_of(round, 1).tick == burst_of(round, 0).tick + 9
}

test "taking back a knock, at any moment of its chain, gives the round as it was before" {
  var round = Round([still(:wider, -3000), still(:wider, 900), still(:slower, 1800)])
  expect round.take_back() is none
  knock_and_settle(edit round, -3000)
  before = copy round
  expect round.knock(Point { x: 50 })
  (ticks, haul) = each((0, 0), (60, 1), (500, 2))
  for _ in 0..ticks { round.advance() }
  expect round.take_back() == Undone { place: Point { x: 50 }, haul }
  expect round == before
}

type Step = wait(u8) | knock(x: i8, y: i8) | take_back | wind(i8)
type Steps = List<Step> where it.size <= 24

// The model keeps only the knocks that stand and the time, and plays them from the start.
test "after any going back and winding, a round is what its standing knocks give" (
  hall: Hall,
  steps: Steps,
) {
  set_time_limit(120s)
  var round = Round(hall.scraps()), standing = List<(Int, Point)>(), now = 0
  for step in steps {
    model = straight_through(hall, standing, now)
    match step {
      :wait(ticks) => {
        for _ in 0..ticks { round.advance() }
        now += Int(ticks)
      }
      :knock(x, y) => {
        place = Point { x: Int(x) * 24, y: Int(y) * 24 }
        if round.knock(place) { standing.push((now, place)) }
      }
      :take_back => if standing.pop() is some((tick, place)) {
        haul = model.bursts.count(burst => burst.tick > tick)
        expect round.take_back() == Undone { place, haul }
        now = tick
      }
      :wind(ticks) => {
        expect round.wind(ticks) == model.can_knock()
        stop = model.bursts.map(burst => burst.last_tick()).max() else 0
        if model.can_knock() { now = max(now + Int(ticks), stop) }
      }
    }

    expect round == straight_through(hall, standing, now)
  }
}

fn straight_through(hall: Hall, knocks: [(Int, Point)], now: Int) -> Round {
  var round = Round(hall.scraps())
  for (tick, place) in knocks {
    while round.now < tick { round.advance() }
    expect round.knock(place)
  }

  while round.now < now { round.advance() }

  round
}
