// One try at clearing a hall: the knocks, and the chains of bursts that they set off.
import ./burst { Burst, Scrap, Trigger }
import ./geometry { Point }
import ./shape { Quirk, combine, in_order }

pub const most_knocks = 3

pub type Round {
  pub readonly scraps: List<Scrap>,
  // Every burst so far, oldest first. Those of one tick are in the order of their scraps.
  pub readonly bursts: List<Burst>,
  // Where each scrap's burst is in `bursts`, or none while it's still drifting.
  pub readonly burst_of: List<Int?>,
  pub readonly now: Int,
}

pub fn Round.new(take scraps: List<Scrap>) -> Round {
  burst_of = List<Int?>.filled(scraps.size, none)
  Round { scraps, bursts: [], burst_of, now: 0 }
}

pub fn Round.knocks_used(self) -> Int { @bursts.count(burst => burst.is_knock()) }

pub fn Round.cleared_count(self) -> Int { @burst_of.count(found => found is not none) }

pub fn Round.is_clear(self) -> Bool { @burst_of.all(found => found is not none) }

// Whether every burst has died away.
pub fn Round.is_quiet(self) -> Bool { @bursts.all(burst => burst.last_tick() <= @now) }

pub fn Round.is_over(self) -> Bool {
  @is_quiet() and (@is_clear() or @knocks_used() >= most_knocks)
}

pub fn Round.can_knock(self) -> Bool { @is_quiet() and not @is_over() }

// Returns false, and uses no knock, if the broom has to wait or `place` is off the floor.
pub fn Round.knock(edit self, place: Point) -> Bool {
  if not @can_knock() or not place.is_on_floor() { return false }
  @bursts.push(Burst { tick: @now, center: place })
  true
}

// Moves on by one tick, and sets off each scrap that's touched in it.
pub fn Round.advance(edit self) {
  tick = @now + 1
  for scrap in 0..@scraps.size {
    if @burst_of[scrap] is not none { continue }
    center = @scraps[scrap].drift.at(tick)

    // If several bursts touch it at once, the one that's first in the list wins.
    parent = @bursts.find_where(burst => burst.touches(center, tick)) else continue
    inherited = passed_on(@bursts[parent], @scraps)
    shape = combine(inherited)
    @burst_of[scrap] = @bursts.size
    @bursts.push(Burst { trigger: Trigger { scrap, parent }, tick, center, inherited, shape })
  }

  @now = tick
}

// A burst passes on what it inherited, and then its own scrap's quirk.
fn passed_on(burst: Burst, scraps: [Scrap]) -> List<Quirk> {
  trigger = burst.trigger else return []
  burst.inherited + [scraps[trigger.scrap].quirk]
}
