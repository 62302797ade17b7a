// A round in play, written so that it can be brought back after a reload. As in a link, only its
// knocks are kept, and they're played again.
import crc
import json { Json }
import ./hall { Hall }
import ./knock_log { Knock, finish_chain, floor_place, has_each_knock, knocks_of, run_to }
import ./link
import ./round { Round, Undone, settled_by_its_knocks }

pub data Unfinished { hall: Hall, round: Round, last_try: Undone?, is_borrowed: Bool }

data Mark is Json { x: Int, y: Int, haul: Int }
data Moves is Json { hall: Text, knocks: List<Knock>, now: Int, mark: Mark?, is_borrowed: Bool }

data Sealed { moves: Moves, checksum: u32 }
Sealed is Json { is_saved = true }

// Working out an outlook can take as long as a frame, so this keeps the last one, with the hall and
// knocks that it was for.
pub type Writer { played: (Text, List<Knock>)? = none, outlook: u32 = 0 }

pub fn Writer.new() -> Writer { Writer {} }

pub fn Writer.write(edit self, unfinished: Unfinished) -> Text {
  claim has_moves_of(result, unfinished)

  moves = moves_of(unfinished)
  if @played != (moves.hall, moves.knocks) {
    @played = (moves.hall, moves.knocks)
    @outlook = outlook_of(unfinished.hall, unfinished.round)
  }

  json.encode(seal(moves, @outlook))
}

fn moves_of(unfinished: Unfinished) -> Moves {
  Unfinished { hall, round, last_try, is_borrowed } = unfinished
  mark = last_try.map(undone => Mark { x: undone.place.x, y: undone.place.y, haul: undone.haul })
  Moves { hall: hall.name, knocks: knocks_of(round), now: round.now, mark, is_borrowed }
}

// A checksum of the hall's scraps, and of each chain to its end. It shows if they have changed,
// even where the round hadn't got far enough to tell.
fn outlook_of(hall: Hall, round: Round) -> u32 {
  var settled = copy round
  finish_chain(edit settled)

  var sum = crc.crc32(0, link.write(hall, settled))
  for scrap in round.scraps {
    // Every part of a path has a say in where it leads by a later tick.
    place = scrap.drift.at(1000)
    sum = crc.crc32(sum, "_{scrap.quirk.name}.{place.x}.{place.y}")
  }

  sum
}

fn seal(moves: Moves, outlook: u32) -> Sealed {
  Sealed { moves, checksum: crc.crc32(outlook, json.encode(moves)) }
}

// This is none if the text is damaged, or its knocks no longer play out as they did.
pub fn read(text: Str) -> Unfinished? {
  claim if result is some(back) {
    has_moves_of(text, back) and back.round.scraps == back.hall.scraps()
  }

  // The broom is put at the mark, and has to stay on the floor.
  claim if result?.last_try is some(undone) { undone.place.is_on_floor() }

  sealed = try json.try_decode<Sealed>(text)
  back = try play_again(sealed.moves)
  if seal(moves_of(back), outlook_of(back.hall, back.round)) == sealed { back } else { none }
}

fn play_again(moves: Moves) -> Unfinished? {
  hall = try Hall.from_name(moves.hall)
  var round = try knock_log.play(hall, moves.knocks)
  if not run_to(edit round, moves.now) { return none }
  last_try: Undone? = match moves.mark {
    some(mark) => Undone { place: try floor_place(mark.x, mark.y), haul: mark.haul }
    none => none
  }

  Unfinished { hall, round, last_try, is_borrowed: moves.is_borrowed }
}

pub spec fn has_moves_of(text: Str, unfinished: Unfinished) -> Bool {
  json.try_decode<Sealed>(text) is some(sealed) and sealed.moves == moves_of(unfinished)
}

// If what was written comes back at all, it's the very round that was left, with the same hall,
// tick, bursts, last try and owner. So it plays on just as that would have.
pub proof fn comes_back_as_it_was_left(left: Unfinished, text: Str) {
  require left.round.scraps == left.hall.scraps() and has_moves_of(text, left)
  claim read(text) is none or read(text) == left

  if read(text) is some(back) {
    prove moves_of(back) == moves_of(left)
    has_each_knock(left.round, back.round)
    has_each_knock(back.round, left.round)
    settled_by_its_knocks(left.round, back.round)
  }
}
