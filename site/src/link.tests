import ./helpers { played, winning_knocks }

test "a link gives back the very same bursts" {
  for hall in Hall.all {
    round = played(hall, winning_knocks(hall))
    sweep = read(write(hall, round)) else panic("the link couldn't be read")
    expect sweep.hall == hall and sweep.round.bursts == round.bursts
  }
}

test "a link is refused if it's damaged, or its knocks break the rules" {
  expect read("charms_0.2000.3000") is not none
  text = each(
    "",
    "charms",
    "attic_0.2000.3000",
    "charms_0.2000",
    "charms_0.2000.x",
    "charms_0.9000000000000000000.0",
    "charms_-5.2000.3000",
    "charms_0.4000.4000",
    "charms_0.0.0",
    "charms_0.0.0_10.0.0_900.0.0",
    "charms_0.2000.3000_900.0.0",
    "charms_0.4450.0_100.4450.0_200.4450.0_300.4450.0",
  )

  expect read(text) is none
}

expect read("exams_0.4450.0_1000.4450.0_2147483647.0.0") is not none

test "any knocks can be read without a panic" (hall: Hall, knocks: List<(i32, i16, i16)>) {
  _ = read("{hall.name}_" + knocks.map(((tick, x, y)) => "{tick}.{x}.{y}").join("_"))
}
