import ./samples { knock_and_settle, still }

// The first knock misses. The second sets off scrap 2, which sets off 0, which sets off 1.
fn sample() -> Report {
  var round = Round([still(:wider, 1800), still(:doubled, 2700), still(:slower, 900)])
  knock_and_settle(edit round, -3000)
  knock_and_settle(edit round, 0)
  Report(round)
}

test "nodes are named after their scraps, and knocks are numbered" {
  expect [0, 1, 2, 3].map(node => sample().name(node))
    == ["Knock 1", "Knock 2", "Wonky Jinx", "Soggy Hex"]
  expect [1, 2, 3].map(node => sample().quirk(node)) == [none, :slower, :wider]
}

test "a node's story names its cause and counts its effects" {
  report = sample()
  expect report.cause(1) == "The broom struck the floor."
    and report.cause(3) == "Set off by Wonky Jinx."
  expect report.effect(0) == "It set off nothing."
  expect report.effect(1) == "It set off 1 scrap, which led to 2 more."
  expect report.effect(3) == "It set off 1 scrap."
}

expect sample().longest_chain() == 3 and sample().deepest() == 4
