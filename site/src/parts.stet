// What it means to split a figure into two playable parts. splitter.stet finds such a split.
import ./figure { Chord, Figure }
import ./tuning { Key }

pub type Part = low | high

pub fn Part.other(self) -> Part {
  if self == :low { :high } else { :low }
}

// What the two parts play on one pulse. Each player has one mallet, so it's one key or a rest.
pub data Strokes { low: Key? = none, high: Key? = none }

pub fn Strokes.key_of(self, part: Part) -> Key? {
  match part {
    :low => @low
    :high => @high
  }
}

pub fn Strokes.is_shared(self) -> Bool { @low is not none and @low == @high }

// Every note of the chord is struck, and nothing else is.
pub spec fn Strokes.plays(self, chord: Chord) -> Bool {
  every key: Key { chord.has(key) == (@low == key or @high == key) }
}

// Each part rests on at least one of three pulses in a row.
pub spec fn both_rest(a: Strokes, b: Strokes, c: Strokes) -> Bool {
  (a.low is none or b.low is none or c.low is none)
    and (a.high is none or b.high is none or c.high is none)
}

// A figure goes round, so the rests are also needed where its end meets its beginning.
pub spec fn is_split_of(figure: Figure, pulses: [Strokes]) -> Bool {
  size = figure.pulses.size
  pulses.size == size
    and (every at in 0..size { pulses[at].plays(figure.pulses[at]) })
    and (every at in 2..size { both_rest(pulses[at - 2], pulses[at - 1], pulses[at]) })
    and both_rest(pulses[size - 2], pulses[size - 1], pulses[0])
    and both_rest(pulses[size - 1], pulses[0], pulses[1])
}

// Some of a figure's pulses, counted from 0. Both ends are included.
pub data Span { first: Size, last: Size }

// The page only draws and plays parts that are in one of these.
pub type Split {
  pub readonly figure: Figure,
  pub readonly pulses: List<Strokes>,
  // A loop is a short figure of its own, and this is where it lies in the whole one.
  pub readonly looped: Span?,
}
  claim is_split_of(@figure, @pulses)

pub fn Split.new(take figure: Figure, take pulses: List<Strokes>, looped: Span? = none) -> Split {
  proved require is_split_of(figure, pulses)

  Split { figure, pulses, looped }
}

pub fn Split.size(self) -> Int { @pulses.size }

// Where one of these pulses is in the whole figure, in whichever round.
pub fn Split.in_whole(self, pulse: Int) -> Int {
  (@looped?.first else 0) + pulse.floor_mod(@pulses.size)
}

pub fn Split.has_strokes(self, part: Part) -> Bool {
  @pulses.any(strokes => strokes.key_of(part) is not none)
}

// Pulses are counted on from one round to the next, and back before the first.
pub fn Split.at(self, pulse: Int) -> Strokes { @pulses[pulse.floor_mod(@pulses.size)] }

// However long the figure goes round, nobody is asked for three strokes in a row.
pub proof fn nobody_strikes_three_in_a_row(split: Split, part: Part, pulse: i32) {
  claim split.at(pulse).key_of(part) is none
    or split.at(Int(pulse) + 1).key_of(part) is none
    or split.at(Int(pulse) + 2).key_of(part) is none
}

// In every round, a key sounds on a pulse exactly when the figure has it there.
pub proof fn no_note_is_lost_or_added(split: Split, pulse: Int, key: Key) {
  claim split.figure.pulses[pulse.floor_mod(split.figure.pulses.size)].has(key)
    == (split.at(pulse).key_of(:low) == key or split.at(pulse).key_of(:high) == key)
}
