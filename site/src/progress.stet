// The player's best result in each hall.
import json { Json }
import ./hall { Hall }
import ./round { Round, most_knocks }

// How a round ended: the scraps that were left, and the knocks that were used.
pub data Outcome { left: Int, knocks: Int } where left >= 0 and 1 <= knocks <= most_knocks
pub Outcome is Json

pub fn outcome_of(round: Round) -> Outcome {
  claim result.left == round.burst_of.count(found => found is none)
  claim result.knocks == round.bursts.count(burst => burst.trigger is none)

  Outcome { left: round.scraps.size - round.cleared_count(), knocks: round.knocks_used() }
}

// A clear hall earns a star, and another for each knock to spare.
pub fn Outcome.stars(self) -> Int {
  claim result == match (@left, @knocks) {
    (0, 1) => 3
    (0, 2) => 2
    (0, 3) => 1
    else => 0
  }

  if @left == 0 { 1 + most_knocks - @knocks } else { 0 }
}

// Halls are saved by name, so that adding or reordering them loses nothing.
pub type Progress { bests: Map<Text, Outcome> = Map() }
pub Progress is Json

pub fn Progress.new() -> Progress { Progress {} }

// This is none if any of the saved text is damaged.
pub fn read_whole(text: Str) -> Progress? {
  progress = try json.try_decode<Progress>(text)

  // Damage to the name "bests" would otherwise pass for having no results.
  if progress.bests.is_empty() {
    _ = json.decode_strict<Progress>(text) catch _ { return none }
  }

  progress
}

// Each result that can be read by itself. This is none if the text can't be made out at all.
pub fn salvage(text: Str) -> Progress? {
  // These faults should cost only the result that has them.
  options = json.Options { allow_duplicates: true, keep_deeper_raw: true }
  saved = json.parse_with(text, options) catch _ { return none }
  entries = saved.at("bests").entries() catch _ { return none }
  var progress = Progress()
  for entry in entries {
    outcome = entry.value.decode<Outcome>() catch _ { continue }
    progress.bests[entry.name] = outcome
  }

  progress
}

pub fn Progress.best(self, hall: Hall) -> Outcome? { @bests.get(hall.name) }

pub fn Progress.record(edit self, hall: Hall, outcome: Outcome) {
  // The best is at least as good as this outcome, and playing never takes a star away.
  claim @best(hall) is some(best) and best.left <= outcome.left and best.stars() >= outcome.stars()
  claim every name, before in old @bests {
    @bests.get(name) is some(after)
      and after.left <= before.left
      and after.stars() >= before.stars()
  }

  // Nor does it give what wasn't earned.
  claim every name, after in @bests {
    (old @bests).get(name) == some(after) or (name == hall.name and after == outcome)
  }

  // What the other halls show stays as it was.
  claim every other: Hall { other == hall or @best(other) == (old self).best(other) }

  if @best(hall) is some(best) and (best.left, best.knocks) <= (outcome.left, outcome.knocks) {
    return
  }

  @bests[hall.name] = outcome
}

pub fn Progress.stars(self, hall: Hall) -> Int { @best(hall)?.stars() else 0 }

// The first hall that hasn't been cleared, if there is one.
pub fn Progress.next_hall(self) -> Hall? { Hall.all.first_where(hall => @stars(hall) == 0) }
