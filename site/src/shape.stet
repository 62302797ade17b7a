// What each quirk does to a burst, and what a burst of that shape touches.
import ./geometry { Point, degree, polar }

pub type Quirk = wider | slower | doubled | inside_out

pub const scrap_radius = 120
pub const most_rings = 8
const widening = 200
const slowing = 24
const lingering = 30

// A burst is one or more rings, which all move alike. Each waits at its heart, travels out to its
// reach, and waits at its rim. One that's inside out does the same in reverse. The defaults are a
// plain burst.
pub data Shape {
  // The middle of each ring, measured from the place of the burst.
  hearts: List<Point> = [Point {}],
  reach: Int = 900,
  ticks_at_heart: Int = 0,
  ticks_traveling: Int = 48,
  ticks_at_rim: Int = 0,
  is_inside_out: Bool = false,
} where ticks_at_heart >= 0 and ticks_traveling > 0 and ticks_at_rim >= 0

pub fn Shape.lifetime(self) -> Int { @ticks_at_heart + @ticks_traveling + @ticks_at_rim }

// How far from its place a burst gets. This is only for showing, and no rule depends on it.
pub fn Shape.extent(self) -> F64 {
  F64(@reach) + (@hearts.map(heart => F64(heart.x).hypot(F64(heart.y))).max() else 0.0)
}

// The shape of a burst that has inherited these quirks, the oldest first.
pub fn combine(quirks: [Quirk]) -> Shape {
  claim result == in_order(quirks)

  var shape = Shape {}
  for quirk in quirks { shape = shape.changed_by(quirk) }

  shape
}

// Each quirk changes what the ones before it have made.
pub spec fn in_order(quirks: [Quirk]) -> Shape {
  newest = quirks.last() else return Shape {}
  in_order(quirks[..quirks.size - 1]).changed_by(newest)
}

fn Shape.changed_by(take self, quirk: Quirk) -> Shape {
  match quirk {
    :wider => Shape { ..self, reach: @reach + widening }
    :slower => @slowed()
    :doubled => @doubled()
    :inside_out => Shape { ..self, is_inside_out: not @is_inside_out }
  }
}

// A slow ring lingers where it ends. So it matters whether it's turned inside out before or after.
fn Shape.slowed(take self) -> Shape {
  var slow = Shape { ..self, ticks_traveling: @ticks_traveling + slowing }
  if @is_inside_out { slow.ticks_at_heart += lingering } else { slow.ticks_at_rim += lingering }
  slow
}

// Each ring splits into two smaller ones, which are set apart by how far it reached. So it matters
// whether it's widened before or after.
fn Shape.doubled(take self) -> Shape {
  if @hearts.size >= most_rings { return self }
  slant = match @hearts.size {
    1 => 0
    2 => 90 * degree
    else => 45 * degree
  }

  gap = @reach * 3 / 5
  (forth, back) = (polar(gap, slant), polar(-gap, slant))
  hearts = @hearts.flat_map(heart => [heart.plus(back), heart.plus(forth)])
  Shape { ..self, hearts, reach: @reach * 4 / 5 }
}

// The radius of each ring, `age` ticks into the burst. A ring moves fastest near its heart.
pub fn Shape.radius_at(self, age: Int) -> Int {
  outward_age = if @is_inside_out { @lifetime() - age } else { age }
  left = (@ticks_at_heart + @ticks_traveling - outward_age).clamp(0, @ticks_traveling)
  @reach - @reach * left * left / (@ticks_traveling * @ticks_traveling)
}

// Whether a burst at `center` touches a scrap at `place`, in the tick that brings it to `age`. All
// the floor that a ring crosses in that tick counts, so a quick ring can't jump over a scrap.
pub fn Shape.touches(self, center: Point, place: Point, age: Int) -> Bool {
  (before, after) = (@radius_at(age - 1), @radius_at(age))
  (inner, outer) = (min(before, after) - scrap_radius, max(before, after) + scrap_radius)
  @hearts.any(heart => {
    middle = center.plus(heart)
    place.is_within(outer, middle) and not place.is_within(inner - 1, middle)
  })
}
