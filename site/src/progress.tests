import ./kin { Swing, swept }
import ./samples { misses, perfect_knock, played, winning_knocks, won_in_two }

expect [1, 2, 3].map(knocks => Outcome { left: 0, knocks }.stars()) == [3, 2, 1]
expect Outcome { left: 1, knocks: 3 }.stars() == 0

test "the next hall is the first that hasn't been cleared" {
  var progress = Progress()
  progress.record(:charms, won_in_two.round())
  progress.record(:patience, played(:patience, misses))
  progress.record(:copying, played(:copying, [perfect_knock(:copying)]))
  expect progress.next_hall() == Hall.patience
  for hall in Hall.all { progress.record(hall, played(hall, winning_knocks(hall))) }
  expect progress.next_hall() is none
}

type Tries = List<(Bool, (Swing, Swing, Swing))> where it.size <= 6

test "each hall keeps the first of its best rounds, through saving and reading back" (
  tries: Tries,
) {
  set_time_limit(120s)
  var progress = Progress()
  rounds = tries.map(((is_first, swings)) => {
    hall = if is_first { Hall.charms } else { Hall.detention }
    (hall, swept(hall, swings))
  })

  for (hall, round) in rounds {
    progress.record(hall, round)
    progress = read_if_intact(json.encode(progress)) else panic("what was saved can be read")
  }

  for hall in Hall.all {
    own = rounds.filter(it => it.0 == hall).map(it => it.1)
    best = own.sorted_by(round => (-round.cleared_count(), round.knocks_used())).first()
    expect progress.best_round(hall) == best and progress.has_round(hall) == (best is not none)
  }
}

test "taking in a later copy of the results gives that copy, and an earlier one changes nothing" {
  rounds: List<(Hall, List<(Int, Int, Int)>)> = [
    (:charms, misses),
    (:charms, winning_knocks(:charms)),
    (:patience, misses),
    (:charms, [perfect_knock(:charms)]),
  ]

  var earlier = Progress(), later = Progress()
  kept = each(0..=rounds.size)
  for index, (hall, knocks) in rounds {
    if index < kept { earlier.record(hall, played(hall, knocks)) }
    later.record(hall, played(hall, knocks))
  }

  var merged = copy later
  merged.take_in(earlier)
  earlier.take_in(later)
  expect merged == later and earlier == later
}
