import math { tau }

expect polar(1000, 0) == Point { x: 1000, y: 0 }
expect polar(1000, 90 * degree) == Point { x: 0, y: 1000 }
expect polar(1000, -90 * degree) == Point { x: 0, y: -1000 }

expect Point { x: 13, y: 4 }.is_within(5, Point { x: 10, y: 0 })
expect not Point { x: 13, y: 5 }.is_within(5, Point { x: 10, y: 0 })
expect not Point {}.is_within(-1, Point {})

test "polar stays close to the true sine and cosine" (angle: i32) {
  radians = F64(angle) / F64(full_turn) * tau
  point = polar(4000, angle)
  expect (F64(point.x) - 4000.0 * radians.cos()).abs() < 8.0
  expect (F64(point.y) - 4000.0 * radians.sin()).abs() < 8.0
}
