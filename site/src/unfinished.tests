import ./geometry { Point }
import ./samples { clears_all, exams_win, played }
import ./shape { Quirk }

fn own(hall: Hall, round: Round) -> Unfinished {
  Unfinished { hall, round, last_try: none, is_borrowed: false }
}

fn write(unfinished: Unfinished) -> Text {
  var writer = Writer()
  writer.write(unfinished)
}

test "a round comes back at any tick of a chain, and as it fades" {
  set_time_limit(120s)
  var round = Round(Hall.charms.scraps())
  expect round.knock(clears_all)
  while round.now <= round.faded_at() + 40 {
    expect read(write(own(:charms, round))) == own(:charms, round)
    round.advance()
  }

  expect round.is_over()
}

type Step = wait(u8) | knock(x: i8, y: i8) | take_back | wind(i8)
type Steps = List<Step> where it.size <= 16

test "after any moves, a round comes back just as it was" (
  hall: Hall,
  steps: Steps,
  is_borrowed: Bool,
) {
  set_time_limit(120s)
  var round = Round(hall.scraps()), last_try: Undone? = none, writer = Writer()
  for step in steps {
    match step {
      :wait(ticks) => for _ in 0..ticks { round.advance() }
      :knock(x, y) => if round.knock(Point { x: Int(x) * 24, y: Int(y) * 24 }) { last_try = none }
      :take_back => if round.take_back() is some(undone) { last_try = undone }
      :wind(ticks) => _ = round.wind(ticks)
    }

    unfinished = Unfinished { hall, round, last_try, is_borrowed }
    expect read(writer.write(unfinished)) == unfinished
  }
}

test "one writer serves for the same knock in each hall in turn" {
  var writer = Writer()
  for hall in Hall.all {
    unfinished = own(hall, played(hall, [(0, 4450, 0)]))
    expect read(writer.write(unfinished)) == unfinished
  }
}

// It has every field: two knocks that stand, and one that was taken back.
fn sample() -> Unfinished {
  var round = exams_win.round()
  last_try = round.take_back()
  Unfinished { hall: :exams, round, last_try, is_borrowed: true }
}

// Browsers may hold text like this, so it's written out here just as it was saved.
const saved_sample = `{"moves":{"hall":"exams","knocks":[{"tick":602,"x":-1520,"y":-1320},{"tick":1255,"x":-1320,"y":1490}],"now":1706,"mark":{"x":2580,"y":770,"haul":1},"is_borrowed":true},"checksum":3744117991}`

expect write(sample()) == saved_sample and read(saved_sample) == sample()

test "text that's cut anywhere, or has any one character lost or changed, is refused" {
  set_time_limit(120s)
  for at in 0..saved_sample.size {
    (before, after) = (saved_sample[..at], saved_sample[at + 1..])
    other = if saved_sample[at] == '1' { "2" } else { "1" }
    for damaged in [Text(before), before + after, before + other + after] {
      expect read(damaged).map(_ => damaged) is none
    }
  }
}

test "a borrowed round can't pass for the player's own, nor a miss for one in another hall" {
  expect read(saved_sample.replace("true", "false")) is none
  miss = write(own(:charms, played(:charms, [(0, 4450, 0)])))
  expect read(miss) is not none and read(miss.replace("charms", "patience")) is none
}

test "a round is refused if a scrap has changed since, even one that no chain has touched" {
  var scraps = Hall.charms.scraps()
  if each(true, false) {
    scraps[0].quirk = if scraps[0].quirk == :wider { Quirk.slower } else { Quirk.wider }
  } else {
    scraps[0].drift = scraps[0].drift.scaled(99)
  }

  var round = Round(scraps)
  expect round.knock(Point { x: 4450 })
  expect read(write(own(:charms, round))) is none
}

// The second round stands in for a change of the rules, by which the same moves end differently.
test "a round is refused if the chain that's running would end differently" {
  var round = Round(Hall.charms.scraps())
  expect round.knock(clears_all)
  moves = moves_of(own(:charms, round))
  for (x, y) in [(2000, 3000), (-1000, -2000)] {
    sealed = seal(moves, outlook_of(:charms, played(:charms, [(0, x, y)])))
    expect (read(json.encode(sealed)) is none) == (x != 2000)
  }
}

test "a round comes back from as late as a link can hold, and no later" {
  var round = played(:charms, [(0, 4450, 0)])
  expect round.skip_to(2147483647)
  expect read(write(own(:charms, round))) == own(:charms, round)
  round.advance()
  expect read(write(own(:charms, round))) is none
}

test "any moves can be played without a panic, and a mark is always on the floor" (
  hall: Hall,
  moves: Moves,
) {
  unfinished = play_again(Moves { ..moves, hall: hall.name }) else return
  expect unfinished.last_try?.place.is_on_floor() else true
}
