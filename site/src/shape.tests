// The ages at which a burst at the origin touches a scrap that lies still, `x` to its right.
fn touching_ages(shape: Shape, x: Int) -> List<Int> {
  var ages = List<Int>()
  for age in 1..=shape.lifetime() {
    if shape.touches(Point {}, Point { x }, age) { ages.push(age) }
  }

  ages
}

fn first_touch(shape: Shape, x: Int) -> Int {
  touching_ages(shape, x).first() else panic("no touch")
}

test "a plain burst reaches a scrap whose edge is on its rim, and none further off" {
  expect not touching_ages(combine([]), 1020).is_empty()
  expect touching_ages(combine([]), 1021).is_empty()
}

test "a wider burst reaches further" {
  expect not touching_ages(combine([:wider]), 1220).is_empty()
  expect touching_ages(combine([:wider]), 1221).is_empty()
}

test "a slower burst takes longer to reach its rim, and lingers there" {
  slow = combine([:slower])
  expect slow.lifetime() == 102
  expect slow.radius_at(36) == 675 and slow.radius_at(72) == 900 and slow.radius_at(102) == 900
}

test "a doubled burst is two smaller rings, side by side" {
  twins = combine([:doubled])
  expect twins.hearts == [Point { x: -540 }, Point { x: 540 }] and twins.reach == 720
  expect not touching_ages(twins, -1380).is_empty() and not touching_ages(twins, 1380).is_empty()
  expect touching_ages(twins, 1381).is_empty()
}

test "doubling stops at eight rings" {
  expect combine([:doubled, :doubled, :doubled]).hearts.size == 8
  expect combine([:doubled, :doubled, :doubled, :doubled])
    == combine([:doubled, :doubled, :doubled])
}

test "a burst that's inside out touches far scraps before near ones" {
  expect first_touch(combine([]), 200) < first_touch(combine([]), 700)
  expect first_touch(combine([:inside_out]), 200) > first_touch(combine([:inside_out]), 700)
}

expect combine([:inside_out, :inside_out]) == combine([])

test "widening before doubling sets the rings further apart, and after it makes them larger" {
  (before, after) = (combine([:wider, :doubled]), combine([:doubled, :wider]))
  expect before.hearts == [Point { x: -660 }, Point { x: 660 }] and before.reach == 880
  expect after.hearts == [Point { x: -540 }, Point { x: 540 }] and after.reach == 920
}

test "slowing before turning inside out waits at the rim, and after it waits at the heart" {
  (before, after) = (combine([:slower, :inside_out]), combine([:inside_out, :slower]))
  expect before.radius_at(30) == 900 and before.radius_at(72) > 0 and before.radius_at(102) == 0
  expect after.radius_at(30) < 900 and after.radius_at(72) == 0 and after.radius_at(102) == 0
}

test "no ring jumps over a scrap that's within its reach" (quirks: List<Quirk>, distance: u16) {
  shape = combine(quirks)
  for heart in shape.hearts {
    place = heart.plus(Point { y: Int(distance) % (shape.reach + 1) })
    var is_touched = false
    for age in 1..=shape.lifetime() {
      if shape.touches(Point {}, place, age) { is_touched = true }
    }

    expect is_touched
  }
}

// A plain model of README.md's table, which shares no code with `Shape`. It tells a burst in the
// order that it's seen: a ring waits, travels, and waits again.
data Sketch {
  middles: List<(Int, Int)> = [(0, 0)],
  reach: Int = 900,
  first_wait: Int = 0,
  travel: Int = 48,
  last_wait: Int = 0,
  opens: Bool = true,
}

fn sketch_of(quirks: [Quirk]) -> Sketch {
  var sketch = Sketch {}
  for quirk in quirks {
    match quirk {
      :wider => sketch.reach += 200
      :slower => {
        sketch.travel += 24
        sketch.last_wait += 30
      }
      :inside_out => {
        (first_wait, last_wait) = (sketch.last_wait, sketch.first_wait)
        sketch = Sketch { ..sketch, first_wait, last_wait, opens: not sketch.opens }
      }
      :doubled => if sketch.middles.size < 8 {
        gap = sketch.reach * 3 / 5
        (across, down) =
          [(gap, 0), (0, gap), (gap * 12 / 17, gap * 12 / 17)][sketch.middles.size / 2]
        sketch.middles =
          sketch.middles.flat_map(((x, y)) => [(x - across, y - down), (x + across, y + down)])
        sketch.reach = sketch.reach * 4 / 5
      }
    }
  }

  sketch
}

fn Sketch.radius_at(self, age: Int) -> F64 {
  done = (F64(age - @first_wait) / F64(@travel)).clamp(0.0, 1.0)
  from_rim = if @opens { 1.0 - done } else { done }
  F64(@reach) * (1.0 - from_rim * from_rim)
}

fn expect_as_sketched(quirks: [Quirk]) {
  (shape, sketch) = (combine(quirks), sketch_of(quirks))
  expect shape.hearts.map(heart => (heart.x, heart.y)) == sketch.middles
  expect shape.lifetime() == sketch.first_wait + sketch.travel + sketch.last_wait

  // The rules round a radius up to a whole number.
  for age in 0..=shape.lifetime() {
    expect -0.001 < F64(shape.radius_at(age)) - sketch.radius_at(age) < 1.0
  }
}

test "every recipe of up to six quirks does what the table says" {
  var recipes: List<List<Quirk>> = [[]]
  for _ in 0..6 {
    recipes = recipes.flat_map(recipe => Quirk.all.map(quirk => recipe + [quirk]))
    for recipe in recipes { expect_as_sketched(recipe) }
  }
}

test "each quirk does what the table says after any others" (earlier: List<Quirk>) {
  for quirk in Quirk.all { expect_as_sketched(earlier + [quirk]) }
}

// The largest hall has 48 scraps, so no burst can inherit more than 47 quirks.
test "each quirk still works at the end of the longest chain, with eight rings" {
  (most, last) = (each(Quirk.all), each(Quirk.all))
  expect_as_sketched(List.filled(3, Quirk.doubled) + List.filled(43, most) + [last])
}

test "a burst touches a scrap just when one of its rings sweeps over the scrap's edge" (
  quirks: List<Quirk>,
  x: i8,
  y: i8,
) {
  (shape, middles) = (combine(quirks), sketch_of(quirks).middles)
  (center, across, down) = (Point { x: 700, y: -300 }, Int(x) * 11, Int(y) * 11)
  distances = middles.map(middle => {
    F64((across - middle.0).pow(2) + (down - middle.1).pow(2)).sqrt()
  })

  for age in 1..=shape.lifetime() {
    (from, to) = (F64(shape.radius_at(age - 1)), F64(shape.radius_at(age)))

    // The inner edge is tested in whole numbers, and so lies up to one unit further in.
    is_swept = distances.any(distance => min(from, to) - 121.0 < distance <= max(from, to) + 120.0)
    expect shape.touches(center, center.plus(Point { x: across, y: down }), age) == is_swept
  }
}
