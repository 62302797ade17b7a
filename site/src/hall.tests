import ./progress { outcome_of }
import ./samples { perfect_knock, played, winning_knocks }

test "every hall can be cleared in three knocks" {
  for hall in Hall.all { expect played(hall, winning_knocks(hall)).is_clear() }
}

test "every hall can be cleared in one knock, for three stars" {
  hall = each(Hall.all)
  round = played(hall, [perfect_knock(hall)])
  expect round.is_clear() and round.is_over() and outcome_of(round).stars() == 3
}

test "every scrap stays on the floor, where the broom can reach it" (tick: u32) {
  for hall in Hall.all {
    expect hall.scraps().all(scrap => scrap.drift.at(tick).is_on_floor())
  }
}

test "a hall has the quirks that its row lists" {
  scraps = Hall.exams.scraps()
  expect Quirk.all.map(quirk => scraps.count(scrap => scrap.quirk == quirk)) == [4, 14, 12, 18]
}

expect Hall.charms.next() == Hall.patience and Hall.exams.next() is none
