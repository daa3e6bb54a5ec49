// A figure is a short melody that goes round and round. It's a row of even pulses, and each pulse
// has the keys that sound on it.
import ./tuning { Key, keys }

pub const fewest_pulses = 4
pub const most_pulses = 16

// The keys that sound together. A rest has none.
pub type Chord = List<Key>

pub data Figure { pulses: List<Chord> } where fewest_pulses <= pulses.size <= most_pulses

pub fn Figure.size(self) -> Int { @pulses.size }

pub fn Figure.is_silent(self) -> Bool { @pulses.all(chord => chord.is_empty()) }

// Adds the note, or takes it out if it's there.
pub fn Figure.toggled(self, pulse: Int, key: Key) -> Figure {
  require 0 <= pulse < @pulses.size

  var pulses = @pulses
  pulses[pulse] = keys.filter(other => @pulses[pulse].has(other) != (other == key))
  Figure { pulses }
}

// Without its last pulse.
pub fn Figure.shortened(self) -> Figure {
  require @pulses.size > fewest_pulses

  Figure { pulses: @pulses[..@pulses.size - 1] }
}

// With one more pulse at its end.
pub fn Figure.lengthened(self, take chord: Chord) -> Figure {
  require @pulses.size < most_pulses

  Figure { pulses: @pulses + [chord] }
}

// A figure is written as in "14-2-3-0", where 14 is two keys at once and 0 is a rest.
pub fn Figure.notation(self) -> Text {
  @pulses
    .map(chord => if chord.is_empty() { "0" } else { chord.map(key => "{key}").join("") })
    .join("-")
}

pub fn parse(notation: Str) -> Figure? {
  var pulses = List<Chord>()
  for word in notation.split('-') { pulses.push(try parse_chord(word)) }
  if not fewest_pulses <= pulses.size <= most_pulses { return none }
  Figure { pulses }
}

fn parse_chord(word: Str) -> Chord? {
  if word == "0" { return some([]) }
  chord = keys.filter(key => word.contains("{key}"))

  // Anything else in the word, or a key that's there twice, makes it longer than its chord.
  if chord.is_empty() or chord.size != word.size { return none }
  chord
}

// For a figure that's written in the source.
pub fn written(notation: Str) -> Figure { parse(notation) else panic("that isn't a figure") }
