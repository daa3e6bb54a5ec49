// Values for the tests of the rules, and short ways to read them back.
import ./figure { written }
import ./library { Preset }
import ./parts { Part, Split }
import ./splitter
import ./trail { Trail }
import ./tuning { Key }

pub type Playable = Preset where it != :knot

// A pulse of the longest figure.
pub type Pulse = Int where 0 <= it <= 15

pub fn split_of(notation: Str) -> Split {
  splitter.split(written(notation)) else panic("it can't be split")
}

// A part's keys, with a dot for each rest.
pub fn keys_of(split: Split, part: Part) -> Text {
  split.pulses.map(strokes => strokes.key_of(part).map(key => "{key}") else ".").join("")
}

// Your keys, in the order that you struck them.
pub fn ringing_keys(trail: Trail) -> List<Key> { trail.ringing(:you).map(note => note.stroke.key) }
