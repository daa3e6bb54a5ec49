// The shapes of the two currents. Time runs up the picture, and each key has a lane above it. Here
// pulse 0 is at height 0, and the view slides everything down as the figure goes by.
import ./parts { Part, Split }
import ./trail { Place }
import ./tuning { Key }

pub const lane_width = 100.0
pub const pulse_height = 46.0

// The parts keep to either side of a lane, so that both can be seen where they meet.
const side_step = 12.0

pub data Bead { pulse: Int, key: Key }

pub fn lane_x(key: Key) -> F64 { (F64(key) - 0.5) * lane_width }

pub fn part_x(part: Part, key: Key) -> F64 {
  lane_x(key) + (if part == :low { -side_step } else { side_step })
}

pub fn place_y(place: Place) -> F64 { 0.0 - place * pulse_height }

pub fn pulse_y(pulse: Int) -> F64 { place_y(F64(pulse)) }

// A part's strokes, from the pulse `from` up to but not including `to`.
pub fn beads(split: Split, part: Part, from: Int, to: Int) -> List<Bead> {
  var found = List<Bead>()
  for pulse in from..to {
    if split.at(pulse).key_of(part) is some(key) { found.push(Bead { pulse, key }) }
  }

  found
}

// An SVG path through a part's strokes. Strands with different `sway`s part between two strokes and
// meet again at each.
pub fn strand(strokes: [Bead], part: Part, sway: F64) -> Text {
  var path = ""
  for at in 1..strokes.size {
    path.add(bend(strokes[at - 1], strokes[at], part, sway, is_new: at == 1))
  }

  path
}

// An SVG path that joins only those strokes that have no rest between them.
pub fn ties(strokes: [Bead], part: Part) -> Text {
  var path = ""
  for at in 1..strokes.size {
    (from, to) = (strokes[at - 1], strokes[at])
    if to.pulse == from.pulse + 1 { path.add(bend(from, to, part, 0.0)) }
  }

  path
}

fn bend(from: Bead, to: Bead, part: Part, sway: F64, is_new: Bool = true) -> Text {
  (x1, y1) = (part_x(part, from.key), pulse_y(from.pulse))
  (x2, y2) = (part_x(part, to.key), pulse_y(to.pulse))
  spread = sway * F64(min(to.pulse - from.pulse, 3))
  halfway = (y1 + y2) / 2.0
  tilt = if x2 > x1 { spread } else if x2 < x1 { -spread } else { 0.0 }
  start = if is_new { "M {x1} {y1} " } else { "" }
  "{start}C {x1 + spread} {halfway + tilt} {x2 + spread} {halfway + tilt} {x2} {y2} "
}
