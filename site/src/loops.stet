// A loop is a few pulses that are cut from a figure after it has been split, so that each note
// stays with its player.
import ./figure { Figure, fewest_pulses }
import ./parts { Part, Span, Split }

// Why you can't have a loop.
pub type Refusal =
  | flagged
  | past_the_end
  | too_short
  | none_is_yours
  // This part would strike on these three pulses in a row, as the loop comes round.
  | no_rest(part: Part, pulses: (Int, Int, Int))

// `round` is all of `whole`, or else just the pulses that it names, each with the same strokes.
pub spec fn is_round_of(whole: Split, round: Split) -> Bool {
  span = round.looped else return identical(round, whole)
  span.last < whole.pulses.size
    and round.pulses.size == span.last - span.first + 1
    and round.pulses.size < whole.pulses.size
    and every at in 0..round.pulses.size {
      round.pulses[at] == whole.pulses[span.first + at]
        and round.figure.pulses[at] == whole.figure.pulses[span.first + at]
    }
}

// However long a loop goes round, each player has just what the grid shows them on that pulse.
pub proof fn you_practise_your_real_part(whole: Split, round: Split, pulse: i32, part: Part) {
  require is_round_of(whole, round) and round.looped is not none
  claim round.looped is some(span) and span.first <= round.in_whole(pulse) <= span.last
  claim round.at(pulse).key_of(part) == whole.pulses[round.in_whole(pulse)].key_of(part)
}

pub spec fn is_allowed(whole: Split, yours: Part, span: Span) -> Bool {
  (first, last) = (span.first, span.last)
  first + 3 <= last < whole.pulses.size
    and (any at in first..=last { whole.pulses[at].key_of(yours) is not none })
    and parts.both_rest(whole.pulses[last - 1], whole.pulses[last], whole.pulses[first])
    and parts.both_rest(whole.pulses[last], whole.pulses[first], whole.pulses[first + 1])
}

pub fn refusal(whole: Split, yours: Part, span: Span) -> Refusal? {
  claim (result is none) == is_allowed(whole, yours, span)

  (first, last): (Int, Int) = (span.first, span.last)
  if last < first or last >= whole.size() { return :past_the_end }
  if last - first + 1 < fewest_pulses { return :too_short }
  if whole.pulses[first..last + 1].all(strokes => strokes.key_of(yours) is none) {
    return :none_is_yours
  }

  crowding(whole, yours, span) else crowding(whole, yours.other(), span)
}

// The whole figure leaves each part its rests, so they can be lost only where the ends meet.
fn crowding(whole: Split, part: Part, span: Span) -> Refusal? {
  (first, last): (Int, Int) = (span.first, span.last)
  if not strikes(whole, part, last) or not strikes(whole, part, first) { return none }
  if strikes(whole, part, last - 1) { return :no_rest(part, (last - 1, last, first)) }
  if strikes(whole, part, first + 1) { return :no_rest(part, (last, first, first + 1)) }
  none
}

fn strikes(whole: Split, part: Part, pulse: Int) -> Bool {
  whole.pulses[pulse].key_of(part) is not none
}

// What you go round if you choose these pulses. It's none if they're refused.
pub fn cut(whole: Split, yours: Part, span: Span) -> Split? {
  claim (result is not none) == is_allowed(whole, yours, span)
  claim if result is some(round) and whole.looped is none {
    is_whole = span.first == 0 and span.last == whole.pulses.size - 1
    is_round_of(whole, round) and round.looped == if is_whole { none } else { some(span) }
  }

  // You're never left with nothing to play.
  claim if result is some(round) { round.has_strokes(yours) }

  if refusal(whole, yours, span) is not none { return none }
  (from, to): (Int, Int) = (span.first, span.last + 1)
  if to - from == whole.size() { return whole }
  Split(Figure { pulses: whole.figure.pulses[from..to] }, whole.pulses[from..to], looped: span)
}
