// The figures that come with the page, from the easiest on. They're made up, in Balinese styles.
import ./figure { Figure, written }
import ./parts { Split }

pub table Preset | title: Str         | notation: Str                       | about: Str {
  stones         | "Stepping stones"  | "1-4-2-4-3-0-3-5"                   | "Take turns, and meet on the middle key."
  braid          | "Braid"            | "2-3-4-2-4-3-2-4"                   | "Three keys, like Bali's kotekan telu."
  rain           | "Rain on the roof" | "2-4-1-4-2-5-1-4-2-4-1-5"           | "Strictly one each, with no rests."
  corners        | "Four corners"     | "14-2-3-14-2-3-25-3-4-25-3-4"       | "The outer keys ring together."
  kingfisher     | "Kingfisher"       | "15-0-3-2-4-0-3-0-15-0-2-4-3-0-2-4" | "Darting, with silences to count."
  river          | "Long river"       | "1-2-4-1-2-4-2-3-5-3-2-5-4-2-4-3"   | "Sixteen pulses over all five keys."
  knot           | "The knot"         | "2-3-14-2-14-3-2-4"                 | "Can't be split. Can you untie it?"
}

pub const blank_figure = written("0-0-0-0-0-0-0-0")

pub fn Preset.figure(self) -> Figure { written(@notation) }

pub fn preset_of(figure: Figure) -> Preset? {
  for preset in Preset.all {
    if preset.figure() == figure { return preset }
  }

  none
}

// The preset that going round this counts for. A loop counts for none, even if it has just the
// notes of one.
pub fn preset_played(round: Split) -> Preset? {
  claim result == if round.looped is none { preset_of(round.figure) } else { none }

  if round.looped is not none { return none }
  preset_of(round.figure)
}
