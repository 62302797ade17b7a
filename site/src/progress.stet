// The player's best result in each hall, and the round that earned it.
import json { Json }
import ./hall { Hall }
import ./link
import ./round { Round, most_knocks }

part progress_text

// How a round ended: the scraps that were left, and the knocks that were used.
pub data Outcome { left: Int, knocks: Int } where left >= 0 and 1 <= knocks <= most_knocks
pub Outcome is Json

pub fn outcome_of(round: Round) -> Outcome {
  claim result.left == round.burst_of.count(found => found is none)
  claim result.knocks == round.bursts.count(burst => burst.trigger is none)

  Outcome { left: round.scraps.size - round.cleared_count(), knocks: round.knocks_used() }
}

// A clear hall earns a star, and another for each knock to spare.
pub fn Outcome.stars(self) -> Int {
  claim result == match (@left, @knocks) {
    (0, 1) => 3
    (0, 2) => 2
    (0, 3) => 1
    else => 0
  }

  if @left == 0 { 1 + most_knocks - @knocks } else { 0 }
}

// Halls are saved by name, so that adding or reordering them loses nothing. A round is kept as
// its link, and apart from its result, so that damage to the round can't cost the stars.
pub type Progress { bests: Map<Text, Outcome> = Map(), rounds: Map<Text, Text> = Map() }
pub Progress is Json

pub fn Progress.new() -> Progress { Progress {} }

pub fn Progress.best(self, hall: Hall) -> Outcome? { @bests.get(hall.name) }

// The kept round is played again. This is none unless that gives the hall's best result, in that
// hall.
pub fn Progress.best_round(self, hall: Hall) -> Round? {
  claim if result is some(round) {
    round.is_over()
      and @best(hall) == outcome_of(round)
      and @rounds.get(hall.name) is some(text)
      and link.read(text) == link.Sweep { hall, round }
  }

  sweep = try link.read(try @rounds.get(hall.name))
  if sweep.hall == hall and @best(hall) == outcome_of(sweep.round) { sweep.round } else { none }
}

// This is quick, and trusts progress_text.stet to have left out any round that's damaged.
pub fn Progress.has_round(self, hall: Hall) -> Bool { @rounds.has(hall.name) }

pub fn Progress.record(edit self, hall: Hall, round: Round) {
  spec earned = outcome_of(round)

  // The rule: a better result brings its round with it, and an equal one does so only if none is
  // kept.
  spec is_taken = match (old self).best(hall) {
    none => true
    some(best) if best.left != earned.left => earned.left < best.left
    some(best) if best.knocks != earned.knocks => earned.knocks < best.knocks
    some(_) => not (old @rounds).has(hall.name)
  }

  claim if is_taken {
    @best(hall) == earned and @rounds.get(hall.name) == link.write(hall, round)
  } else {
    identical(self, old self)
  }

  // The rule is only about this hall. Nothing under any other name is added, changed or lost.
  claim every name: Text {
    name == hall.name
      or (@bests.get(name) == (old @bests).get(name)
        and @rounds.get(name) == (old @rounds).get(name))
  }

  // Playing never costs a star. That follows from the rule, but is claimed without `is_taken`, so
  // that a slip there can't hide the harm.
  claim is_as_good(@best(hall), earned) and is_as_good(@best(hall), (old self).best(hall))

  outcome = outcome_of(round)
  if @best(hall) is some(best) {
    if (best.left, best.knocks) < (outcome.left, outcome.knocks) { return }
    if best == outcome and @has_round(hall) { return }
  }

  @bests[hall.name] = outcome
  @rounds[hall.name] = link.write(hall, round)
}

// Records each round that `other` has kept.
pub fn Progress.take_in(edit self, other: Progress) {
  // No hall ends up worse than it was in either.
  claim every hall: Hall { is_as_good(@best(hall), (old self).best(hall)) }
  claim every hall: Hall {
    other.best_round(hall) is none or is_as_good(@best(hall), other.best(hall))
  }

  // Nor does it have a result that neither had.
  claim every hall: Hall {
    @best(hall) == (old self).best(hall) or @best(hall) == other.best(hall)
  }

  for index, hall in Hall.all {
    invariant every done in Hall.all[..index] {
      other.best_round(done) is none or is_as_good(@best(done), other.best(done))
    }

    if other.best_round(hall) is some(round) { @record(hall, round) }
  }
}

// It leaves no more scraps, and earns no fewer stars. Any result is as good as none.
spec fn is_as_good(result: Outcome?, rival: Outcome?) -> Bool {
  theirs = rival else return true
  result is some(mine) and mine.left <= theirs.left and mine.stars() >= theirs.stars()
}

pub fn Progress.stars(self, hall: Hall) -> Int { @best(hall)?.stars() else 0 }

// The first hall that hasn't been cleared, if there is one.
pub fn Progress.next_hall(self) -> Hall? { Hall.all.first_where(hall => @stars(hall) == 0) }
