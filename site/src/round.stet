// One try at clearing a hall: the knocks, and the chains of bursts that they set off.
import ./burst { Burst, Scrap, Trigger }
import ./geometry { Point }
import ./shape { Quirk, combine, in_order }

pub const most_knocks = 3

pub type Round {
  pub readonly scraps: List<Scrap>,
  // Every burst so far, oldest first. Those of one tick are in the order of their scraps.
  pub readonly bursts: List<Burst>,
  // Where each scrap's burst is in `bursts`, or none while it's still drifting.
  pub readonly burst_of: List<Int?>,
  pub readonly now: Int,
}
  claim @burst_of.size == @scraps.size
  claim @bursts.count(burst => burst.is_knock()) <= most_knocks
  claim every burst in @bursts { burst.tick <= @now }
  // Each scrap bursts once: a cleared scrap has a burst, and there's no other burst of that scrap.
  claim every scrap, found in @burst_of {
    if found is some(index) { 0 <= index < @bursts.size and @bursts[index].is_of(scrap) }
  }
  claim every index, burst in @bursts {
    if burst.trigger is some(trigger) {
      0 <= trigger.scrap < @scraps.size and @burst_of[trigger.scrap] == some(index)
    }
  }
  // It's set off by an earlier burst that touches it, and inherits from that one.
  claim every index in 0..@bursts.size { follows_its_parent(@bursts, index, @scraps) }
  // Quirks combine in the order they were passed on.
  claim every burst in @bursts { burst.shape == in_order(burst.inherited) }
  // That burst was the first to touch it, and no touch is ever missed.
  claim every scrap in 0..@scraps.size {
    every rival in 0..@bursts.size {
      every tick: Int {
        if tick <= @now and @bursts[rival].touches(@scraps[scrap].drift.at(tick), tick) {
          is_taken_by(@bursts, @burst_of[scrap], tick, rival)
        }
      }
    }
  }
  // The list's order settles ties, and depends only on the ticks and the scraps' numbers.
  claim every later in 1..@bursts.size { is_listed_before(@bursts[later - 1], @bursts[later]) }
  // A knock fell on the floor, once every earlier burst had faded, and while a scrap was left.
  claim every index, knock in @bursts {
    if knock.is_knock() {
      knock.center.is_on_floor()
        and every earlier in 0..index { @bursts[earlier].last_tick() <= knock.tick }
        and any found in @burst_of { found is none or (found is some(later) and later > index) }
    }
  }

spec fn follows_its_parent(bursts: [Burst], index: Int, scraps: [Scrap]) -> Bool {
  burst = bursts[index]
  trigger = burst.trigger else return burst.inherited.is_empty()
  if not (0 <= trigger.parent < index) { return false }
  parent = bursts[trigger.parent]
  burst.center == scraps[trigger.scrap].drift.at(burst.tick)
    and parent.touches(burst.center, burst.tick)
    and match parent.trigger {
      some(above) => burst.inherited == parent.inherited + [scraps[above.scrap].quirk]
      none => burst.inherited.is_empty()
    }
}

// Whether a scrap had burst before `tick`, or burst in it from a parent no later than `rival`.
spec fn is_taken_by(bursts: [Burst], found: Int?, tick: Int, rival: Int) -> Bool {
  index = found else return false
  burst = bursts[index]
  trigger = burst.trigger else return false
  burst.tick < tick or (burst.tick == tick and trigger.parent <= rival)
}

spec fn is_listed_before(first: Burst, second: Burst) -> Bool {
  if first.tick != second.tick { return first.tick < second.tick }
  first.trigger is some(a) and second.trigger is some(b) and a.scrap < b.scrap
}

pub fn Round.new(take scraps: List<Scrap>) -> Round {
  claim result.scraps == scraps and result.bursts.is_empty() and result.now == 0

  burst_of = List<Int?>.filled(scraps.size, none)
  Round { scraps, bursts: [], burst_of, now: 0 }
}

pub fn Round.knocks_used(self) -> Int { @bursts.count(burst => burst.is_knock()) }

pub fn Round.cleared_count(self) -> Int { @burst_of.count(found => found is not none) }

pub fn Round.is_clear(self) -> Bool { @burst_of.all(found => found is not none) }

// Whether every burst has died away.
pub fn Round.is_quiet(self) -> Bool { @bursts.all(burst => burst.last_tick() <= @now) }

pub fn Round.is_over(self) -> Bool {
  spec has_faded = every burst in @bursts { burst.last_tick() <= @now }
  spec has_work = any found in @burst_of { found is none }
  claim result == (has_faded and (not has_work or @bursts.count(burst => burst.is_knock()) == 3))

  @is_quiet() and (@is_clear() or @knocks_used() >= most_knocks)
}

pub fn Round.can_knock(self) -> Bool { @is_quiet() and not @is_over() }

// Returns false, and uses no knock, if the broom has to wait or `place` is off the floor.
pub fn Round.knock(edit self, place: Point) -> Bool {
  spec has_faded = every burst in old @bursts { burst.last_tick() <= old @now }
  spec has_work = any found in old @burst_of { found is none }
  claim result == (has_faded and has_work and old @knocks_used() < 3 and place.is_on_floor())
  claim @now == old @now and @scraps == old @scraps and @burst_of == old @burst_of
  claim if result {
    @bursts == old @bursts + [Burst { tick: @now, center: place }]
  }

  claim if not result { identical(self, old self) }

  if not @can_knock() or not place.is_on_floor() { return false }
  @bursts.push(Burst { tick: @now, center: place })
  true
}

// Goes straight to a later tick, since nothing happens in a quiet hall. Returns false if a chain is
// running, or if `tick` has passed.
pub fn Round.skip_to(edit self, tick: i32) -> Bool {
  spec has_faded = every burst in old @bursts { burst.last_tick() <= old @now }
  claim result == (has_faded and tick >= old @now)
  claim identical(self, Round { ..old self, now: if result { Int(tick) } else { old @now } })

  if tick < @now or not @is_quiet() { return false }
  @now = tick
  true
}

// The tick at which the last burst fades, or 0 if there are none.
pub fn Round.faded_at(self) -> Int {
  claim result >= 0 and every burst in @bursts { burst.last_tick() <= result }
  claim result == 0 or any burst in @bursts { burst.last_tick() == result }

  var latest = 0
  for burst in @bursts { latest = max(latest, burst.last_tick()) }

  latest
}

// Moves the time either way, but never back into a chain. Returns false if the broom couldn't
// knock.
pub fn Round.wind(edit self, ticks: Int) -> Bool {
  claim result == old @can_knock() and @can_knock() == result
  claim @now == if result { max(old @now + ticks, old @faded_at()) } else { old @now }
  claim @scraps == old @scraps and @bursts == old @bursts and @burst_of == old @burst_of

  if not @can_knock() { return false }
  @now = max(@now + ticks, @faded_at())
  true
}

// A knock that was taken back, and how many scraps it had cleared by then.
pub data Undone { place: Point, haul: Int }

// Undoes the latest knock and its chain, and goes back to just before it fell.
pub fn Round.take_back(edit self) -> Undone? {
  claim (result is none) == (old @knocks_used() == 0)
  claim if result is none { identical(self, old self) }
  claim if result is some(undone) {
    @scraps == old @scraps
      and @bursts.size + 1 + undone.haul == old @bursts.size
      and @bursts == (old @bursts)[..@bursts.size]
      and (old @bursts)[@bursts.size] == Burst { tick: @now, center: undone.place }
      and @knocks_used() == old @knocks_used() - 1
  }

  // The same knock can always be made again.
  claim if result is some(undone) { @can_knock() and undone.place.is_on_floor() }

  kept = try @bursts.find_last_where(burst => burst.is_knock())
  prove every later in kept + 1..@bursts.size { @bursts[later].tick > @bursts[kept].tick } by {
    listed_in_order(self, kept, later)
  }

  undone = Undone { place: @bursts[kept].center, haul: @bursts.size - kept - 1 }
  @now = @bursts[kept].tick
  @bursts.truncate(kept)
  @burst_of =
    @burst_of.map(found => if found is some(index) and index < kept { found } else { none })
  undone
}

// Moves on by one tick, and sets off each scrap that's touched in it.
pub fn Round.advance(edit self) {
  claim @now == old @now + 1 and @scraps == old @scraps

  // Time never changes a burst that has happened, costs a knock, or starts a chain by itself.
  claim @bursts[..old @bursts.size] == old @bursts
  claim @knocks_used() == old @knocks_used()
  claim if old @is_quiet() { @bursts == old @bursts }

  tick = @now + 1
  for scrap in 0..@scraps.size {
    // Only scraps' bursts are added, and never a knock.
    invariant @bursts.count(burst => burst.is_knock()) == old @knocks_used()

    // The bursts that are added here can't touch anything yet, so only the old ones are rivals.
    invariant every index in old @bursts.size..@bursts.size {
      @bursts[index].tick == tick and @bursts[index].trigger is some(added) and added.scrap < scrap
    }

    invariant every later in 1..@bursts.size {
      is_listed_before(@bursts[later - 1], @bursts[later])
    }

    invariant every done in 0..scrap {
      every rival in 0..old @bursts.size {
        if @bursts[rival].touches(@scraps[done].drift.at(tick), tick) {
          is_taken_by(@bursts, @burst_of[done], tick, rival)
        }
      }
    }

    // What was settled in earlier ticks stays as it was.
    invariant every index in 0..old @bursts.size { @bursts[index] == (old @bursts)[index] }
    invariant every number, found in old @burst_of { found is none or @burst_of[number] == found }

    if @burst_of[scrap] is not none { continue }
    center = @scraps[scrap].drift.at(tick)

    // If several bursts touch it at once, the one that's first in the list wins.
    parent = @bursts.find_where(burst => burst.touches(center, tick)) else continue
    inherited = passed_on(@bursts[parent], @scraps)
    shape = combine(inherited)
    @burst_of[scrap] = @bursts.size
    @bursts.push(Burst { trigger: Trigger { scrap, parent }, tick, center, inherited, shape })
  }

  @now = tick
}

// A burst passes on what it inherited, and then its own scrap's quirk.
fn passed_on(burst: Burst, scraps: [Scrap]) -> List<Quirk> {
  trigger = burst.trigger else return []
  burst.inherited + [scraps[trigger.scrap].quirk]
}

// However a round came about, whether straight through or by going back and winding, it's settled
// by its scraps, the knocks that stand, and the time.
pub proof fn settled_by_its_knocks(one: Round, other: Round) {
  require is_played_alike(one, other) and is_played_alike(other, one)
  claim one == other

  agree_up_to(one, other, one.bursts.size)
  agree_up_to(other, one, other.bursts.size)
}

spec fn is_played_alike(one: Round, other: Round) -> Bool {
  one.scraps == other.scraps
    and one.now == other.now
    and every burst in one.bursts { not burst.is_knock() or other.bursts.has(burst) }
}

proof fn agree_up_to(one: Round, other: Round, count: Int) {
  require is_played_alike(one, other) and is_played_alike(other, one)
  require 0 <= count <= one.bursts.size
  claim count <= other.bursts.size
  claim every index in 0..count { one.bursts[index] == other.bursts[index] }

  if count > 0 {
    agree_up_to(one, other, count - 1)
    comes_no_later(one, other, count - 1)
    comes_no_later(other, one, count - 1)
  }
}

// Where two such rounds have agreed so far, the other's next burst can't come after this one's.
proof fn comes_no_later(one: Round, other: Round, next: Int) {
  require is_played_alike(one, other)
  require 0 <= next < one.bursts.size and next <= other.bursts.size
  require every index in 0..next { one.bursts[index] == other.bursts[index] }
  claim next < other.bursts.size
  claim is_listed_before(other.bursts[next], one.bursts[next])
    or is_as_early(other.bursts[next], one.bursts[next])

  // The other has a twin of this burst, since it misses no touch and has every knock. That can't be
  // among the bursts that they agree on.
  burst = one.bursts[next]
  if burst.trigger is some(trigger) {
    prove is_taken_by(other.bursts, other.burst_of[trigger.scrap], burst.tick, trigger.parent)
    if other.burst_of[trigger.scrap] is some(twin) {
      if twin > next { listed_in_order(other, next, twin) }
    }
  } else if other.bursts.find(burst) is some(twin) {
    if twin < next { listed_in_order(one, twin, next) }
  }
}

// They're the same knock, or the same scrap's burst in the same tick, from a parent no later.
spec fn is_as_early(first: Burst, second: Burst) -> Bool {
  mine = first.trigger else return first == second
  theirs = second.trigger else return false
  first.tick == second.tick and mine.scrap == theirs.scrap and mine.parent <= theirs.parent
}

proof fn listed_in_order(round: Round, earlier: Int, later: Int) {
  require 0 <= earlier < later < round.bursts.size
  claim is_listed_before(round.bursts[earlier], round.bursts[later])

  if earlier < later - 1 { listed_in_order(round, earlier, later - 1) }
}
