// How each quirk is shown, both on the canvas and in the panels.
import ./burst { Burst }
import ./round { Round }
import ./shape { Quirk }

// A glyph is an SVG path to stroke, which fits between -10 and 10. It tells the quirks apart for
// people who can't tell their colors apart.
pub data Look { name: Text, color: Literal, glyph: Literal }

pub table look_of(quirk: Quirk) -> Look {
  :wider      => Look { name: "wider", color: "#ffc857", glyph: "M-8 0H8M-4-4.5-8.5 0-4 4.5M4-4.5 8.5 0 4 4.5" }
  :slower     => Look { name: "slower", color: "#6fcfff", glyph: "M-5.5-7.5H5.5L-5.5 7.5H5.5Z" }
  :doubled    => Look { name: "doubled", color: "#ff85bd", glyph: "M2 0A5.2 5.2 0 1 0 2 .01M-2 0A5.2 5.2 0 1 1-2 .01" }
  :inside_out => Look { name: "inside out", color: "#8ff0a4", glyph: "M-1.5-1A2 2 0 0 1 2.5-1A4.5 4.5 0 0 1-6.5-1A6.75 6.75 0 0 1 7-1A9 9 0 0 1-1 8" }
}

pub const ink = "#1a1233"

// The color of the broom, and of its knocks.
pub const straw: Literal = "#fff1d0"

// A burst has the color of the quirk that it's passing on.
pub fn color_of(round: Round, burst: Burst) -> Literal {
  trigger = burst.trigger else return straw
  look_of(round.scraps[trigger.scrap].quirk).color
}
