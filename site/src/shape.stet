// What each quirk does to a burst, and what a burst of that shape touches.
import ./geometry { Point, degree, polar }

pub type Quirk = wider | slower | doubled | inside_out

pub const scrap_radius = 120
pub const most_rings = 8
const widening = 200
const slowing = 24
const lingering = 30

// A burst is one or more rings, which all move alike. Each waits at its heart, travels out to its
// reach, and waits at its rim. One that's inside out does the same in reverse. The defaults are a
// plain burst.
pub type Shape {
  // The middle of each ring, measured from the place of the burst.
  pub readonly hearts: List<Point> = [Point {}],
  pub readonly reach: Int = 900,
  pub readonly ticks_at_heart: Int = 0,
  pub readonly ticks_traveling: Int = 48,
  pub readonly ticks_at_rim: Int = 0,
  pub readonly is_inside_out: Bool = false,
}
  claim @ticks_at_heart >= 0 and @ticks_traveling > 0 and @ticks_at_rim >= 0
  claim @hearts.size is 1 | 2 | 4 | 8
  // However often a ring is split, it never dwindles to nothing.
  claim @reach * @hearts.size >= 900

pub const plain = Shape {}

pub fn Shape.lifetime(self) -> Int { @ticks_at_heart + @ticks_traveling + @ticks_at_rim }

// How far from its place a burst gets. This is only for showing, and no rule depends on it.
pub fn Shape.extent(self) -> F64 {
  F64(@reach) + (@hearts.map(heart => F64(heart.x).hypot(F64(heart.y))).max() else 0.0)
}

// The shape of a burst that has inherited these quirks, the oldest first.
pub fn combine(quirks: [Quirk]) -> Shape {
  claim result == in_order(quirks)

  var shape = Shape {}
  for quirk in quirks { shape = shape.changed_by(quirk) }

  shape
}

// Each quirk changes what the ones before it have made.
pub spec fn in_order(quirks: [Quirk]) -> Shape {
  newest = quirks.last() else return Shape {}
  in_order(quirks[..quirks.size - 1]).changed_by(newest)
}

// The positions of the doublings that came too late to split any ring.
pub fn idle_doublings(quirks: [Quirk]) -> List<Int> {
  claim result.size == max(0, quirks.count(quirk => quirk == :doubled) - 3)

  // They're just the quirks that left the burst as it was.
  claim every at in 0..quirks.size {
    result.has(at) == (in_order(quirks[..at + 1]) == in_order(quirks[..at]))
  }

  var shape = Shape {}, idle = List<Int>()
  for at, quirk in quirks {
    invariant shape == in_order(quirks[..at])
    invariant match quirks[..at].count(earlier => earlier == :doubled) {
      0 => shape.hearts.size == 1 and idle.is_empty()
      1 => shape.hearts.size == 2 and idle.is_empty()
      2 => shape.hearts.size == 4 and idle.is_empty()
      doublings => shape.hearts.size == 8 and idle.size == doublings - 3
    }

    invariant every i in idle { i < at }
    invariant every i in 0..at {
      idle.has(i) == (in_order(quirks[..i + 1]) == in_order(quirks[..i]))
    }

    if quirk == :doubled and shape.hearts.size >= most_rings { idle.push(at) }
    shape = shape.changed_by(quirk)
  }

  idle
}

fn Shape.changed_by(take self, quirk: Quirk) -> Shape {
  // `combine` and `in_order` share this function, so these say what each quirk does, and that it
  // does nothing else. They give README.md's numbers, and not the constants, to catch a slip there.
  claim match quirk {
    :wider => result == Shape { ..self, reach: @reach + 200 }
    :slower => is_slowed(self, result)
    :doubled => if @hearts.size == 8 { result == self } else { is_split(self, result) }
    :inside_out => result == Shape { ..self, is_inside_out: not @is_inside_out }
  }

  match quirk {
    :wider => Shape { ..self, reach: @reach + widening }
    :slower => @slowed()
    :doubled => @doubled()
    :inside_out => Shape { ..self, is_inside_out: not @is_inside_out }
  }
}

spec fn is_slowed(before: Shape, after: Shape) -> Bool {
  after.ticks_traveling == before.ticks_traveling + 24
    and after.ticks_at_heart == before.ticks_at_heart + (if before.is_inside_out { 30 } else { 0 })
    and after.ticks_at_rim == before.ticks_at_rim + (if before.is_inside_out { 0 } else { 30 })
    and after.hearts == before.hearts
    and after.reach == before.reach
    and after.is_inside_out == before.is_inside_out
}

// Each ring gives way to two smaller ones, which lie on opposite sides of where it was.
spec fn is_split(before: Shape, after: Shape) -> Bool {
  after == Shape { ..before, hearts: after.hearts, reach: before.reach * 4 / 5 }
    and 0 < after.reach < before.reach
    and after.hearts.size == 2 * before.hearts.size
    and every ring, heart in before.hearts {
      (one, other) = (after.hearts[2 * ring], after.hearts[2 * ring + 1])
      one.x + other.x == 2 * heart.x
        and one.y + other.y == 2 * heart.y
        and is_set_apart(before, other.x - heart.x, other.y - heart.y)
    }
}

// Each half moves by three fifths of the reach: first sideways, then down, and then diagonally.
// For `polar`, the sine of 45° is 12/17.
spec fn is_set_apart(before: Shape, across: Int, down: Int) -> Bool {
  gap = before.reach * 3 / 5
  match before.hearts.size {
    1 => across == gap and down == 0
    2 => across == 0 and down == gap
    else => across == down and across == gap * 12 / 17
  }
}

// A slow ring lingers where it ends. So it matters whether it's turned inside out before or after.
fn Shape.slowed(take self) -> Shape {
  var slow = Shape { ..self, ticks_traveling: @ticks_traveling + slowing }
  if @is_inside_out { slow.ticks_at_heart += lingering } else { slow.ticks_at_rim += lingering }
  slow
}

// Each ring splits into two smaller ones, which are set apart by how far it reached. So it matters
// whether it's widened before or after.
fn Shape.doubled(take self) -> Shape {
  if @hearts.size >= most_rings { return self }
  slant = match @hearts.size {
    1 => 0
    2 => 90 * degree
    else => 45 * degree
  }

  gap = @reach * 3 / 5
  (forth, back) = (polar(gap, slant), polar(-gap, slant))
  hearts = @hearts.flat_map(heart => [heart.plus(back), heart.plus(forth)])
  Shape { ..self, hearts, reach: @reach * 4 / 5 }
}

// The radius of each ring, `age` ticks into the burst. A ring moves fastest near its heart.
pub fn Shape.radius_at(self, age: Int) -> Int {
  // It's at its heart until it sets out, and at its rim once it has arrived, or the reverse.
  spec since_heart = if @is_inside_out { @lifetime() - age } else { age }
  claim 0 <= result <= @reach
  claim if since_heart <= @ticks_at_heart { result == 0 }
  claim if since_heart >= @ticks_at_heart + @ticks_traveling { result == @reach }

  outward_age = if @is_inside_out { @lifetime() - age } else { age }
  left = (@ticks_at_heart + @ticks_traveling - outward_age).clamp(0, @ticks_traveling)
  @reach - @reach * left * left / (@ticks_traveling * @ticks_traveling)
}

// Whether a burst at `center` touches a scrap at `place`, in the tick that brings it to `age`. All
// the floor that a ring crosses in that tick counts, so a quick ring can't jump over a scrap.
pub fn Shape.touches(self, center: Point, place: Point, age: Int) -> Bool {
  (before, after) = (@radius_at(age - 1), @radius_at(age))
  (inner, outer) = (min(before, after) - scrap_radius, max(before, after) + scrap_radius)
  @hearts.any(heart => {
    middle = center.plus(heart)
    place.is_within(outer, middle) and not place.is_within(inner - 1, middle)
  })
}

// Turned inside out, any burst plays in reverse. Turned again, it's as it was.
pub proof fn inside_out_plays_in_reverse(shape: Shape, age: Int) {
  require 0 <= age <= shape.lifetime()

  spec turned = shape.changed_by(:inside_out)
  claim turned.lifetime() == shape.lifetime()
  claim turned.radius_at(age) == shape.radius_at(shape.lifetime() - age)
  claim turned.changed_by(:inside_out) == shape
}

// Wider before a doubling sets the rings further apart, and after one it makes them larger.
pub proof fn wider_and_doubled_differ_by_order(shape: Shape) {
  require shape.hearts.size < 8

  spec wider_first = shape.changed_by(:wider).changed_by(:doubled)
  spec wider_last = shape.changed_by(:doubled).changed_by(:wider)
  claim wider_last.reach > wider_first.reach
  claim every ring in 0..shape.hearts.size { gap_of(wider_first, ring) > gap_of(wider_last, ring) }
}

// How far apart the two halves of a ring that was split are, across plus down.
spec fn gap_of(split: Shape, ring: Int) -> Int {
  (one, other) = (split.hearts[2 * ring], split.hearts[2 * ring + 1])
  (other.x - one.x) + (other.y - one.y)
}

// In a burst that opens, slower before an inside-out waits at the rim, and after one at the heart.
pub proof fn slower_and_inside_out_differ_by_order(shape: Shape) {
  require not shape.is_inside_out

  spec slower_first = shape.changed_by(:slower).changed_by(:inside_out)
  spec slower_last = shape.changed_by(:inside_out).changed_by(:slower)
  claim slower_first.ticks_at_rim > slower_last.ticks_at_rim
  claim slower_last.ticks_at_heart > slower_first.ticks_at_heart
}
