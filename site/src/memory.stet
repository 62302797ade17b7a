// Where the browser keeps the unfinished round. It has a key to itself, apart from the results, and
// is always written whole, so that two tabs can't mix their rounds.
import ./unfinished { Unfinished }

const storage_key = "unfinished"

pub fn keep(round: Unfinished) { _ = Storage.set(:local, storage_key, unfinished.write(round)) }

pub fn forget() { _ = Storage.set(:local, storage_key, none) }

pub fn recall() -> Unfinished? { unfinished.read(try Storage.get(:local, storage_key)) }
