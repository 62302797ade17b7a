test "one arm goes round its center" {
  drift = Drift { center: Point { x: 100, y: 50 }, sweep: Arm { length: 1000, speed: degree } }
  expect drift.at(0) == Point { x: 1100, y: 50 }
  expect drift.at(90) == Point { x: 100, y: 1050 }
  expect drift.at(360) == drift.at(0)
}

test "equal arms that turn opposite ways swing along a line" {
  drift = Drift {
    sweep: Arm { length: 1000, speed: degree },
    curl: Arm { length: 1000, speed: -degree },
  }

  expect drift.at(0) == Point { x: 2000, y: 0 }
  expect drift.at(60) == Point { x: 1000, y: 0 }
  expect drift.at(180) == Point { x: -2000, y: 0 }
}

test "a scrap has a place at any tick" {
  drift = Drift { sweep: Arm { length: 1000, speed: -degree } }
  expect drift.at(each(Int.min_value(), Int.max_value())).is_within(1010, Point {})
}
