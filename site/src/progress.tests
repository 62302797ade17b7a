expect [1, 2, 3].map(knocks => Outcome { left: 0, knocks }.stars()) == [3, 2, 1]
expect Outcome { left: 1, knocks: 3 }.stars() == 0

test "the next hall is the first that hasn't been cleared" {
  var progress = Progress()
  progress.record(:charms, Outcome { left: 0, knocks: 3 })
  progress.record(:patience, Outcome { left: 1, knocks: 3 })
  progress.record(:copying, Outcome { left: 0, knocks: 1 })
  expect progress.next_hall() == Hall.patience
  for hall in Hall.all { progress.record(hall, Outcome { left: 0, knocks: 2 }) }
  expect progress.next_hall() is none
}
