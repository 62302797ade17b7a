// Bursts and quirks, put into words.
import ./drift { ticks_a_second }
import ./hall { Hall }
import ./look { look_of }
import ./shape { Quirk, Shape, idle_doublings, plain }

// The lengths of these two lists have no common factor, so 77 scraps go by before a name repeats.
const adjectives: List<Text> = [
  "Soggy", "Sulky", "Wonky", "Dusty", "Giddy", "Singed", "Stray", "Inky", "Drowsy", "Sticky",
  "Bashful",
]

const spells: List<Text> = ["Hex", "Charm", "Jinx", "Rune", "Wish", "Ward", "Curse"]

pub fn scrap_name(number: Int) -> Text {
  "{adjectives[number % adjectives.size]} {spells[number % spells.size]}"
}

pub table blurb_of(hall: Hall) -> Str {
  :charms    => "Classes are over, and the first-years have left their spells lying about again."
  :patience  => "Slow rings linger, and catch whatever drifts by a moment later."
  :copying   => "Everyone copied from the one in front. Catch the lines where they cross."
  :botany    => "These blooms close as well as open. An inside-out ring starts at its rim."
  :dueling   => "These swing to and fro. They all come back toward the middle."
  :potions   => "The cauldrons are put away, but the stirring has not stopped."
  :astronomy => "No scrap ever leaves its orbit. Wait for the planets to line up."
  :detention => "Few scraps, and none of them on speaking terms."
  :exams     => "A bit of everything, and hardly a wide one among them."
}

pub table effect_of(quirk: Quirk) -> Str {
  :wider      => "The ring reaches further."
  :slower     => "It creeps, then lingers."
  :doubled    => "Each ring splits in two."
  :inside_out => "It runs in reverse."
}

pub fn capitalized(text: Str) -> Text { text[..1].upper_ascii() + text[1..] }

pub fn recipe(quirks: [Quirk]) -> Text {
  if quirks.is_empty() { return "A plain burst" }
  capitalized(quirks.map(quirk => look_of(quirk).name).join(", then "))
}

pub fn measurements(shape: Shape) -> Text {
  rings = shape.hearts.size.with_noun("ring", "rings")
  direction = if shape.is_inside_out { "closing" } else { "opening" }
  seconds = F64(shape.lifetime()) / F64(ticks_a_second)
  width = shape.extent() / plain.extent()
  "{rings}, {direction} in {seconds.to_fixed(1)}s, at {width.to_fixed(1)}× plain size"
}

pub fn leftovers(count: Int) -> Text {
  if count == 1 {
    return "The faint scrap was left over, and is shown where the round ended."
  }

  "The {count} faint scraps were left over, and are shown where the round ended."
}

pub fn doubling_limit(quirks: [Quirk]) -> Text? {
  idle = idle_doublings(quirks).size
  if idle == 0 { return none }
  "Doubling stops at eight rings, so {idle.with_noun("doubling", "doublings")} changed nothing."
}
