// Finds the best way to split a figure, if there's any.
//
// The search goes a pulse at a time. Whether a draft can be finished depends only on who strikes on
// its first two pulses and its last two, so of the drafts that agree there it keeps just the best.
import ./figure { Chord, Figure }
import ./parts { Split, Strokes, both_rest, is_split_of }
import ./tuning { Key, keys }

// Who strikes on a pulse.
data Turn { low: Bool = false, high: Bool = false }

// A draft that's too short to have one of these has a rest there.
data Ends { first: Turn, second: Turn, before_last: Turn, last: Turn }

data Draft { pulses: List<Strokes>, awkwardness: Int }

type Drafts = Map<Ends, Draft>

// Twice the key that's in the middle of a figure.
type Middle = Int where 0 <= it <= 10

// No one pulse is more awkward than this, so a draft's sum can't overflow.
const most_awkward = 60

pub fn split(figure: Figure) -> Split? {
  claim if result is some(found) { found.figure == figure and found.looped is none }

  // A figure is refused only if there's no way at all to split it.
  claim if result is none {
    every pulses: List<Strokes> { not is_split_of(figure, pulses) }
  }

  // So every figure gets one answer or the other.
  claim never panics
  claim terminates

  middle = twice_the_middle(figure)
  var drafts = Drafts()
  drafts[ends_of([])] = Draft { pulses: [], awkwardness: 0 }
  for at in 0..figure.pulses.size {
    invariant are_sound(drafts, figure, at)
    invariant miss_nothing(drafts, figure, at)

    drafts = extended(drafts, figure, at, middle)
  }

  best = try drafts.values()
    .filter(draft => can_go_round(ends_of(draft.pulses)))
    .min_by(draft => draft.awkwardness)
  Split(figure, best.pulses)
}

// The pulses keep the rules as far as they go.
spec fn begins(figure: Figure, pulses: [Strokes]) -> Bool {
  pulses.size <= figure.pulses.size
    and (every at in 0..pulses.size { pulses[at].plays(figure.pulses[at]) })
    and (every at in 2..pulses.size { both_rest(pulses[at - 2], pulses[at - 1], pulses[at]) })
}

spec fn are_sound(drafts: Drafts, figure: Figure, size: Int) -> Bool {
  every ends, draft in drafts {
    ends == ends_of(draft.pulses)
      and draft.pulses.size == size
      and begins(figure, draft.pulses)
      and 0 <= draft.awkwardness <= most_awkward * size
  }
}

// Whatever way there is to split the figure, some draft could stand in for its beginning.
spec fn miss_nothing(drafts: Drafts, figure: Figure, size: Int) -> Bool {
  every pulses: List<Strokes> {
    if is_split_of(figure, pulses) and 0 <= size <= pulses.size {
      drafts.has(ends_of(pulses[..size]))
    }
  }
}

// The drafts have a way to go on from these ends for each of these strokes that's allowed.
spec fn go_on(drafts: Drafts, ends: Ends, at: Int, ways: [Strokes]) -> Bool {
  every way in ways {
    if ends.allow(turn_of(way)) { drafts.has(ends.then(turn_of(way), at)) }
  }
}

// Adds the pulse `at` to each draft, in every way that's allowed.
fn extended(drafts: Drafts, figure: Figure, at: Int, middle: Middle) -> Drafts {
  proved require 0 <= at < figure.pulses.size and are_sound(drafts, figure, at)
  claim are_sound(result, figure, at + 1)
  claim if miss_nothing(drafts, figure, at) { miss_nothing(result, figure, at + 1) }

  ways = ways_to_play(figure.pulses[at])
  var longer = Drafts()
  for _, draft in drafts {
    invariant every done, _ in drafts { _rest.has(done) or go_on(longer, done, at, ways) }

    branch(edit longer, draft, figure, ways, middle)
  }

  longer
}

// Puts each allowed way of going on from the draft in `longer`, unless a better one is there.
fn branch(edit longer: Drafts, draft: Draft, figure: Figure, ways: [Strokes], middle: Middle) {
  spec at = draft.pulses.size
  proved require at < figure.pulses.size and begins(figure, draft.pulses)
  proved require 0 <= draft.awkwardness <= most_awkward * at
  proved require every way in ways { way.plays(figure.pulses[at]) }
  proved require are_sound(longer, figure, at + 1)
  claim are_sound(longer, figure, at + 1)
  claim go_on(longer, ends_of(draft.pulses), at, ways)
  claim every ends, _ in old longer { longer.has(ends) }

  for tried, way in ways {
    invariant go_on(longer, ends_of(draft.pulses), at, ways[..tried])

    if not ends_of(draft.pulses).allow(turn_of(way)) { continue }
    awkwardness = draft.awkwardness + awkwardness_of(way, middle)
    pulses = draft.pulses + [way]
    ends = ends_of(pulses)
    prove ends == ends_of(draft.pulses).then(turn_of(way), at)
    prove begins(figure, pulses)
    if longer.get(ends) is some(rival) and rival.awkwardness <= awkwardness { continue }
    longer[ends] = Draft { pulses, awkwardness }
  }
}

fn Ends.allow(self, next: Turn) -> Bool { leaves_rests(@before_last, @last, next) }

// The ends of a draft once `next` has been added as its pulse `at`.
spec fn Ends.then(self, next: Turn, at: Int) -> Ends {
  Ends {
    first: if at == 0 { next } else { @first },
    second: if at == 1 { next } else { @second },
    before_last: @last,
    last: next,
  }
}

fn ways_to_play(chord: Chord) -> List<Strokes> {
  claim every strokes in result { strokes.plays(chord) }
  claim every strokes: Strokes {
    if strokes.plays(chord) { result.any(way => turn_of(way) == turn_of(strokes)) }
  }

  low = chord.min() else return [Strokes {}]
  high = chord.max() else low
  if low == high {
    return [Strokes { low }, Strokes { high }, Strokes { low, high }]
  }

  if chord.all(key => key == low or key == high) { [Strokes { low, high }] } else { [] }
}

fn turn_of(strokes: Strokes) -> Turn {
  Turn { low: strokes.low is not none, high: strokes.high is not none }
}

fn ends_of(pulses: [Strokes]) -> Ends {
  Ends {
    first: turn_at(pulses, 0),
    second: turn_at(pulses, 1),
    before_last: turn_at(pulses, pulses.size - 2),
    last: turn_at(pulses, pulses.size - 1),
  }
}

fn turn_at(pulses: [Strokes], at: Int) -> Turn {
  if 0 <= at < pulses.size { turn_of(pulses[at]) } else { Turn {} }
}

fn leaves_rests(a: Turn, b: Turn, c: Turn) -> Bool {
  not (a.low and b.low and c.low) and not (a.high and b.high and c.high)
}

fn can_go_round(ends: Ends) -> Bool {
  leaves_rests(ends.before_last, ends.last, ends.first)
    and leaves_rests(ends.last, ends.first, ends.second)
}

// The sum of the figure's lowest and highest keys, which keeps a middle between two keys whole.
fn twice_the_middle(figure: Figure) -> Middle {
  used = keys.filter(key => figure.pulses.any(chord => chord.has(key)))
  Int(used.first() else 0) + (used.last() else 0)
}

// Each player is at home on one side of the middle, and reaching across it is awkward. A key right
// in the middle is best shared, as it is in Bali.
fn awkwardness_of(strokes: Strokes, middle: Middle) -> Int {
  claim 0 <= result <= most_awkward

  low_reach = strokes.low.map(key => 2 * key - middle)
  high_reach = strokes.high.map(key => middle - 2 * key)
  match (low_reach, high_reach) {
    (some(0), none) | (none, some(0)) => 1
    else => 3 * (max(low_reach else 0, 0) + max(high_reach else 0, 0))
  }
}
