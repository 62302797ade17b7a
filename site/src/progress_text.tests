import ./samples { copying_win, loss, quick_win, won_in_two }

fn saved_with(round: Str) -> Text {
  bests = `"charms":{"left":0,"knocks":2},"potions":{"left":0,"knocks":1}`
  rounds = "{round}\"potions\":\"potions-dd186006_154.-1420.-950\""
  "\{\"bests\":\{{bests}},\"rounds\":\{{rounds}}}"
}

test "a round that's damaged, or gives another result, costs nothing but itself" {
  expect read_if_intact(saved_with("\"charms\":\"{won_in_two.link}\","))?.has_round(:charms) == true
  damaged = each(
    `null`,
    `7`,
    `{}`,
    `""`,
    `"\ud800"`,
    "[".repeat(500) + "]".repeat(500),
    `"charms-db125e3f_602.1410.-680_1076.2310.-117"`,
    `"charms_602.1410.-680_1076.2310.-1170"`,
    // These are good links, to three stars, to a loss, and to two stars in another hall.
    "\"{quick_win.link}\"",
    "\"{loss.link}\"",
    "\"{copying_win.link}\"",
  )

  saved = saved_with("\"charms\":{damaged},")
  without = read_if_intact(saved_with("")) else panic("a result needs no round")
  expect without.stars(:charms) == 2 and without.best_round(:potions) is not none
  expect read_if_intact(saved) is none and read_intact_parts(saved) == without
}

test "damage to all the rounds at once costs no result, and isn't taken for an older save" {
  older = `{"bests":{"charms":{"left":0,"knocks":2}}}`
  rounds = each(`"rounds":null`, `"rounds":7`, `"rounds":{"attic":""}`, `"ronds":{}`)
  saved = "{older[..older.size - 1]},{rounds}}"
  expect read_if_intact(older) is not none
  expect read_if_intact(saved) is none and read_intact_parts(saved) == read_if_intact(older)
}

test "a round whose result is damaged isn't kept" {
  saved = saved_with("\"charms\":\"{won_in_two.link}\",").replace(`"knocks":2`, `"knocks":9`)
  progress = read_intact_parts(saved) else panic("the text can be made out")
  expect not progress.has_round(:charms) and progress.has_round(:potions)
}
