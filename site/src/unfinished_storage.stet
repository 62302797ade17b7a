// Where the browser keeps the unfinished round. It has a key to itself, apart from the results, and
// is always written whole, so that two tabs can't mix their rounds. Each function that writes
// claims that it leaves the results alone.
import widgets/toasts
import ./results_storage { results_key }
import ./unfinished { Unfinished, Writer }

const unfinished_key = "unfinished"

var writer = Writer()

// If there's no room, what was kept before is dropped, since it lacks the latest moves.
pub fn keep(round: Unfinished) {
  claim before Storage.set(_, key, _) { key != results_key }
  claim before Storage.set(_, _, value) {
    if value is some(text) { unfinished.has_moves_of(text, round) }
  }

  if not Storage.set(:local, unfinished_key, @writer.write(round)) { forget() }
}

pub fn forget() {
  claim before Storage.set(_, key, _) { key != results_key }

  _ = Storage.set(:local, unfinished_key, none)
}

pub fn has_round() -> Bool { Storage.get(:local, unfinished_key) is not none }

// A round that can't be read is reported and dropped, so that it's only reported once.
pub fn recall() -> Unfinished? {
  claim before Storage.set(_, key, _) { key != results_key }

  round = unfinished.read(try Storage.get(:local, unfinished_key))
  if round is none {
    forget()
    toasts.show("Your unfinished round couldn’t be brought back.", kind: :warning)
  }

  round
}
