// The ages at which a burst at the origin touches a scrap that lies still, `x` to its right.
fn touching_ages(shape: Shape, x: Int) -> List<Int> {
  var ages = List<Int>()
  for age in 1..=shape.lifetime() {
    if shape.touches(Point {}, Point { x }, age) { ages.push(age) }
  }

  ages
}

fn first_touch(shape: Shape, x: Int) -> Int {
  touching_ages(shape, x).first() else panic("no touch")
}

test "a plain burst reaches a scrap whose edge is on its rim, and none further off" {
  expect not touching_ages(combine([]), 1020).is_empty()
  expect touching_ages(combine([]), 1021).is_empty()
}

test "a wider burst reaches further" {
  expect not touching_ages(combine([:wider]), 1220).is_empty()
  expect touching_ages(combine([:wider]), 1221).is_empty()
}

test "a slower burst takes longer to reach its rim, and lingers there" {
  slow = combine([:slower])
  expect slow.lifetime() == 102
  expect slow.radius_at(36) == 675 and slow.radius_at(72) == 900 and slow.radius_at(102) == 900
}

test "a doubled burst is two smaller rings, side by side" {
  twins = combine([:doubled])
  expect twins.hearts == [Point { x: -540 }, Point { x: 540 }] and twins.reach == 720
  expect not touching_ages(twins, -1380).is_empty() and not touching_ages(twins, 1380).is_empty()
  expect touching_ages(twins, 1381).is_empty()
}

test "doubling stops at eight rings" {
  expect combine([:doubled, :doubled, :doubled]).hearts.size == 8
  expect combine([:doubled, :doubled, :doubled, :doubled])
    == combine([:doubled, :doubled, :doubled])
}

test "a burst that's inside out touches far scraps before near ones" {
  expect first_touch(combine([]), 200) < first_touch(combine([]), 700)
  expect first_touch(combine([:inside_out]), 200) > first_touch(combine([:inside_out]), 700)
}

expect combine([:inside_out, :inside_out]) == combine([])

test "widening before doubling sets the rings further apart, and after it makes them larger" {
  (before, after) = (combine([:wider, :doubled]), combine([:doubled, :wider]))
  expect before.hearts == [Point { x: -660 }, Point { x: 660 }] and before.reach == 880
  expect after.hearts == [Point { x: -540 }, Point { x: 540 }] and after.reach == 920
}

test "slowing before turning inside out waits at the rim, and after it waits at the heart" {
  (before, after) = (combine([:slower, :inside_out]), combine([:inside_out, :slower]))
  expect before.radius_at(30) == 900 and before.radius_at(72) > 0 and before.radius_at(102) == 0
  expect after.radius_at(30) < 900 and after.radius_at(72) == 0 and after.radius_at(102) == 0
}

test "no ring jumps over a scrap that's within its reach" (quirks: List<Quirk>, distance: u16) {
  shape = combine(quirks)
  for heart in shape.hearts {
    place = heart.plus(Point { y: Int(distance) % (shape.reach + 1) })
    var is_touched = false
    for age in 1..=shape.lifetime() {
      if shape.touches(Point {}, place, age) { is_touched = true }
    }

    expect is_touched
  }
}
