import ./geometry { Point }
import ./kin { Swing, swept }
import ./samples {
  astronomy_win, copying_win, exams_loss, exams_win, knock_and_settle, loss, played, potions_win,
  quick_win, winning_knocks, won_in_three, won_in_two,
}

test "a link gives back the very same bursts" {
  for hall in Hall.all {
    round = played(hall, winning_knocks(hall))
    sweep = read(write(hall, round)) else panic("the link couldn't be read")
    expect sweep.hall == hall and sweep.round.bursts == round.bursts
  }
}

test "the link to any round, won or lost, gives that round back" (
  hall: Hall,
  swings: (Swing, Swing, Swing),
) {
  round = swept(hall, swings)
  expect read(write(hall, round)) == Sweep { hall, round }
}

// People may hold links like these, so they're written out here just as they were shared. The older
// form has no checksum, and is refused.
test "a link to a sweep in one knock still clears its hall" {
  (hall, older, text) = each(
    (Hall.charms, "charms_687.-640.2800", "charms-629cc6e7_687.-640.2800"),
    (Hall.patience, "patience_690.-1020.-400", "patience-914b0c4d_690.-1020.-400"),
    (Hall.copying, "copying_972.-2390.-1670", "copying-8655ec3a_972.-2390.-1670"),
    (Hall.botany, "botany_856.-2910.2310", "botany-0bd3892d_856.-2910.2310"),
    (Hall.dueling, "dueling_320.-1680.2780", "dueling-eb811c0a_320.-1680.2780"),
    (Hall.potions, "potions_154.-1420.-950", "potions-dd186006_154.-1420.-950"),
    (Hall.astronomy, "astronomy_530.-2520.210", "astronomy-d60193c2_530.-2520.210"),
    (Hall.detention, "detention_682.1530.-2290", "detention-7ab5e3b5_682.1530.-2290"),
    (Hall.exams, "exams_219.-2890.540", "exams-67b68808_219.-2890.540"),
  )

  sweep = read(text) else panic("the link couldn't be read")
  expect sweep.hall == hall and sweep.round.is_clear() and sweep.round.knocks_used() == 1
  expect write(hall, sweep.round) == text and read(older) is none
}

test "each sample's link is the one that its knocks give" {
  samples = [
    quick_win,
    won_in_two,
    won_in_three,
    loss,
    copying_win,
    potions_win,
    astronomy_win,
    exams_win,
    exams_loss,
  ]

  for sample in samples { expect write(sample.hall, sample.round()) == sample.link }
}

// Adds the checksum of whichever knocks can be played, so that it's not the checksum that has the
// link refused.
fn signed(text: Str) -> Text {
  (name, knocks) = text.cut('_')
  var round = Round((Hall.from_name(name) else Hall.charms).scraps())
  for written in (knocks else "").split('_') {
    knock = read_knock(written) else continue
    (some(tick), some(x), some(y)) =
      (i32.of(knock.tick), i16.of(knock.x), i16.of(knock.y)) else continue
    _ = round.skip_to(tick)
    _ = round.knock(Point { x, y })
    while not round.is_quiet() { round.advance() }
  }

  "{name}-{checksum(round)}{text[name.size..]}"
}

test "a link is refused if it's damaged, or its knocks break the rules" {
  expect read(signed("charms_0.2000.3000")) is not none
  text = each(
    "",
    "charms",
    "attic_0.2000.3000",
    "charms_0.2000",
    "charms_0.2000.x",
    "charms_0.9000000000000000000.0",
    "charms_-5.2000.3000",
    "charms_0.4000.4000",
    "charms_0.0.0",
    "charms_0.0.0_10.0.0_900.0.0",
    "charms_0.2000.3000_900.0.0",
    "charms_0.4450.0_100.4450.0_200.4450.0_300.4450.0",
  )

  expect read(text) is none and read(signed(text)) is none
}

test "a win's link that has lost its last digit isn't shown as a loss" {
  text = write(:astronomy, astronomy_win.round())
  expect read(text[..text.size - 1]).map(sweep => sweep.round.is_clear()) is none
}

type Slip = cut | drop | change(digit: u8) | add(digit: u8)

fn damaged(text: Str, slip: Slip, at: Int) -> Text {
  match slip {
    :cut => text[..at]
    :drop => text[..at] + text[at + 1..]
    :change(digit) => "{text[..at]}{digit % 10}{text[at + 1..]}"
    :add(digit) => "{text[..at + 1]}{digit % 10}{text[at + 1..]}"
  }
}

test "a slip anywhere in a link never shows another round" (
  hall: Hall,
  swings: (Swing, Swing, Swing),
  slip: Slip,
  from_end: u8,
) {
  round = swept(hall, swings)
  text = write(hall, round)
  shown = read(damaged(text, slip, text.size - 1 - Int(from_end) % text.size))
  expect shown is none or shown == Sweep { hall, round }
}

test "a link is refused wherever it's cut" {
  hall = each(Hall.all)
  text = write(hall, played(hall, winning_knocks(hall)))
  for size in 0..text.size { expect read(text[..size]).map(_ => size) is none }
}

test "a link is refused if its hall has changed since, even though its knock still wins" {
  var earlier = Round(Hall.charms.scraps().reversed())
  knock_and_settle(edit earlier, 2000, y: 3000)
  expect earlier.is_clear() and read(quick_win.link) is not none
  expect read(write(:charms, earlier)) is none
}

expect read(signed("exams_0.4450.0_1000.4450.0_2147483647.0.0")) is not none

test "any knocks can be read without a panic" (hall: Hall, knocks: List<(i32, i16, i16)>) {
  _ = read(signed("{hall.name}_" + knocks.map(((tick, x, y)) => "{tick}.{x}.{y}").join("_")))
}
