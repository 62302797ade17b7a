// Scraps, and the bursts that they go off in.
import ./drift { Drift }
import ./geometry { Point }
import ./shape { Quirk, Shape }

// A scrap's quirk doesn't change its own burst. It's passed on to the scraps that the burst
// touches.
pub data Scrap { quirk: Quirk, drift: Drift }

// Which scrap went off, and which burst touched it. Both are positions in their round's lists.
pub data Trigger { scrap: Int, parent: Int }

// A knock of the broom is a burst too. It has no trigger, and inherits nothing.
pub data Burst {
  trigger: Trigger? = none,
  tick: Int,
  center: Point,
  inherited: List<Quirk> = [],
  shape: Shape = Shape {},
}

pub fn Burst.is_knock(self) -> Bool { @trigger is none }

pub fn Burst.is_of(self, scrap: Int) -> Bool {
  @trigger is some(trigger) and trigger.scrap == scrap
}

pub fn Burst.last_tick(self) -> Int { @tick + @shape.lifetime() }

// A burst touches nothing in the tick that it begins in, so a chain grows by at most one link a
// tick.
pub fn Burst.touches(self, place: Point, tick: Int) -> Bool {
  @tick < tick <= @last_tick() and @shape.touches(@center, place, tick - @tick)
}
