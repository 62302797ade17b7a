import ./kin { Swing, swept }

test "any round is played again from its knocks" (hall: Hall, swings: (Swing, Swing, Swing)) {
  round = swept(hall, swings)
  var again = play(hall, knocks_of(round)) else panic("the knocks were made under the rules")
  finish_chain(edit again)
  expect again == round
}

// The first knock misses, and fades at tick 48.
test "a knock is played from the tick that the last chain fades, until the last that an i32 holds" {
  (tick, is_played) =
    each((-1, false), (0, false), (47, false), (48, true), (2147483647, true), (2147483648, false))

  knocks = [Knock { tick: 0, x: 4450, y: 0 }, Knock { tick, x: 4450, y: 0 }]
  expect play(:charms, knocks)?.now == if is_played { some(tick) } else { none }
}

test "a knock off the floor is refused, however far off it is" {
  x = each(4501, -4501, 32768, 65536, Int.max_value())
  expect play(:charms, [Knock { tick: 0, x, y: 0 }]) is none
  expect play(:charms, [Knock { tick: 0, x: 0, y: x }]) is none
}
