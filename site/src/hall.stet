// The nine halls. Each always starts with the same scraps, on the same paths.
import random
import ./burst { Scrap }
import ./pattern { Pattern }
import ./shape { Quirk }

// How many scraps of each quirk a hall has.
pub data Mix { wider: Int = 0, slower: Int = 0, doubled: Int = 0, inside_out: Int = 0 }

fn mix(wider: Int, slower: Int, doubled: Int, inside_out: Int) -> Mix {
  Mix { wider, slower, doubled, inside_out }
}

// `spread` is the percentage of the floor's width that the paths cover. Scraps that keep closer
// together are easier to clear.
pub table Hall | title: Str          | pattern: Pattern | mix: Mix            | spread: Int {
  charms       | "Beginners’ Charms" | :ovals           | mix(16, 4, 6, 4)    | 86
  patience     | "Applied Patience"  | :eddies          | mix(16, 16, 0, 0)   | 82
  copying      | "Copying Class"     | :processions     | mix(11, 4, 15, 0)   | 100
  botany       | "Unnatural Botany"  | :petals          | mix(16, 6, 0, 18)   | 92
  dueling      | "Dueling Practice"  | :swings          | mix(7, 8, 8, 9)     | 92
  potions      | "Advanced Stirring" | :eddies          | mix(10, 11, 12, 11) | 89
  astronomy    | "Astronomy Club"    | :orbits          | mix(11, 12, 12, 13) | 93
  detention    | "Detention"         | :ovals           | mix(5, 7, 8, 8)     | 85
  exams        | "Final Exams"       | :medley          | mix(4, 14, 12, 18)  | 98
}

// Halls are numbered from 1.
pub fn Hall.number(self) -> Int { Int(self) + 1 }

pub fn Hall.next(self) -> Hall? { Hall.all.get(Int(self) + 1) }

pub fn Hall.scraps(self) -> List<Scrap> {
  var rng = random.new(@number()), quirks = @mix.quirks(), scraps = List<Scrap>()
  rng.shuffle(edit quirks)
  for number, quirk in quirks {
    drift = @pattern.drift(number, quirks.size, edit rng).scaled(@spread)
    scraps.push(Scrap { quirk, drift })
  }

  scraps
}

fn Mix.quirks(self) -> List<Quirk> {
  List.filled(@wider, Quirk.wider)
    + List.filled(@slower, Quirk.slower)
    + List.filled(@doubled, Quirk.doubled)
    + List.filled(@inside_out, Quirk.inside_out)
}
