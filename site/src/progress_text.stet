// Reading the results from saved text, which may be damaged. Neither reader gives a round that
// doesn't play out to its hall's result.
part of progress

// This is tried first. It's none if any of the text is damaged.
pub fn read_if_intact(text: Str) -> Progress? {
  progress = try json.try_decode<Progress>(text)

  // Damage to the name "bests" or "rounds" would otherwise pass for having none.
  if progress.bests.is_empty() or progress.rounds.is_empty() {
    _ = json.decode_strict<Progress>(text) catch _ { return none }
  }

  if progress.rounds.all((name, _) => progress.has_sound_round(name)) { progress } else { none }
}

fn Progress.has_sound_round(self, name: Str) -> Bool {
  Hall.from_name(name) is some(hall) and @best_round(hall) is not none
}

// For text that `read_if_intact` has refused, this gives each result and round that can be read by
// itself. It's none if the text can't be made out at all.
pub fn read_intact_parts(text: Str) -> Progress? {
  // These faults should cost only the result that has them.
  options = json.Options { allow_duplicates: true, keep_deeper_raw: true }
  saved = json.parse_with(text, options) catch _ { return none }
  entries = saved.at("bests").entries() catch _ { return none }
  var progress = Progress()
  for entry in entries {
    outcome = entry.value.decode<Outcome>() catch _ { continue }
    progress.bests[entry.name] = outcome
  }

  for hall in Hall.all {
    progress.rounds[hall.name] = saved.at("rounds").at(hall.name).as_text() else continue
    if progress.best_round(hall) is none { _ = progress.rounds.swap_remove(hall.name) }
  }

  progress
}
