// Scraps, and the bursts that they go off in.
import ./drift { Drift }
import ./geometry { Point }
import ./shape { Quirk, Shape, plain }

// A scrap that's touched stops and flares for this long before its ring starts, so that the eye can
// follow a chain from link to link.
const fuse_ticks = 8

// A scrap's quirk doesn't change its own burst. It's passed on to the scraps that the burst
// touches.
pub data Scrap { quirk: Quirk, drift: Drift }

// Which scrap went off, and which burst touched it. Both are positions in their round's lists.
pub data Trigger { scrap: Int, parent: Int }

// A knock of the broom is a burst too. It has no trigger, and inherits nothing.
pub data Burst {
  trigger: Trigger? = none,
  tick: Int,
  center: Point,
  inherited: List<Quirk> = [],
  shape: Shape = plain,
}

pub fn Burst.is_knock(self) -> Bool { @trigger is none }

pub fn Burst.is_of(self, scrap: Int) -> Bool {
  @trigger is some(trigger) and trigger.scrap == scrap
}

// A knock's ring starts at once.
pub fn Burst.ring_tick(self) -> Int {
  if @is_knock() { @tick } else { @tick + fuse_ticks }
}

pub fn Burst.last_tick(self) -> Int {
  claim age_at(self, result) == @shape.ticks_at_heart + @shape.ticks_traveling + @shape.ticks_at_rim

  @ring_tick() + @shape.lifetime()
}

// The ticks since its ring started. The round's claims share `last_tick` and `touches` with its
// code, so those two are held to this.
spec fn age_at(burst: Burst, tick: Int) -> Int {
  tick - burst.tick - (if burst.trigger is none { 0 } else { 8 })
}

pub fn Burst.touches(self, place: Point, tick: Int) -> Bool {
  spec age = age_at(self, tick)
  claim result == (1 <= age <= @shape.lifetime() and @shape.touches(@center, place, age))

  @ring_tick() < tick <= @last_tick() and @shape.touches(@center, place, tick - @ring_tick())
}
