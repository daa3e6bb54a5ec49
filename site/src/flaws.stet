// Explains why a figure can't be split. It's splitter.stet that decides whether it can.
import ./figure { Figure }

pub type Flaw = too_many_keys(pulse: Int) | crowded(from: Int) | uneven_turns

// The first thing that's wrong with a figure that the splitter can't split.
pub fn flaw_of(figure: Figure) -> Flaw {
  if figure.pulses.find_where(chord => chord.size > 2) is some(pulse) {
    return :too_many_keys(pulse)
  }

  // Two players who each rest once have four strokes between them in any three pulses.
  for from in 0..figure.size() {
    sizes = three_from(from, figure).map(pulse => Int(figure.pulses[pulse].size))
    if not sizes.has(0) and sizes.sum() > 4 { return :crowded(from) }
  }

  // Taking the lone notes in turn then works everywhere, except where the figure comes round.
  :uneven_turns
}

fn three_from(from: Int, figure: Figure) -> List<Int> {
  List.filled_by(3, step => (from + step) % figure.size())
}

// The pulses to mark.
pub fn Flaw.pulses(self, figure: Figure) -> List<Int> {
  match self {
    :too_many_keys(pulse) => [pulse]
    :crowded(from) => three_from(from, figure)
    :uneven_turns => [figure.size() - 1, 0]
  }
}

pub fn Flaw.explanation(self, figure: Figure) -> Text {
  numbers = @pulses(figure).map(pulse => pulse + 1)
  match self {
    :too_many_keys(pulse) => {
      "Pulse {pulse + 1} has {figure.pulses[pulse].size} keys at once, and there are only two mallets."
    }
    :crowded(_) => {
      "Pulses {numbers[0]}, {numbers[1]} and {numbers[2]} are so full that one of you would strike three times in a row."
    }
    :uneven_turns => {
      "The turns don't come out even, so one of you would strike three times in a row as the figure comes round."
    }
  }
}
