import ./figure { written }
import ./splitter

test "three keys at once are too many" {
  figure = written("1-0-135-0")
  expect flaw_of(figure).pulses(figure) == [2]
  expect flaw_of(figure).explanation(figure)
    == "Pulse 3 has 3 keys at once, and there are only two mallets."
}

test "a crowd is found across the end of the figure" {
  figure = written("14-2-0-14-14-0-14")
  expect flaw_of(figure).pulses(figure) == [6, 0, 1]
  expect flaw_of(figure).explanation(figure).starts_with("Pulses 7, 1 and 2 are so full")
}

test "a figure may fail only because it goes round" {
  expect splitter.split(written("14-2-2-2")) is none
  expect flaw_of(written("14-2-2-2")) == :uneven_turns
  expect splitter.split(written("14-2-2-2-0")) is not none
}

// A slow model that tries every choice of who strikes, with a bit for each pulse.
fn can_be_played(sizes: [Int]) -> Bool {
  rhythms =
    List.filled_by(1 << sizes.size, bits => Int(bits)).filter(bits => has_rests(bits, sizes.size))
  rhythms.any(low => rhythms.any(high => covers(low, high, sizes)))
}

fn has_rests(bits: Int, size: Int) -> Bool {
  twice = bits | (bits << size)
  (twice & (twice >> 1) & (twice >> 2)) == 0
}

fn covers(low: Int, high: Int, sizes: [Int]) -> Bool {
  for at, size in sizes {
    mallets = ((low >> at) & 1) + ((high >> at) & 1)
    if mallets < size or (size == 0 and mallets > 0) { return false }
  }

  true
}

test "every rhythm of up to six pulses is flagged as the slow model says, and for a true reason" {
  words: List<Text> = ["0", "3", "14"]
  size = each(4, 5, 6)
  for rhythm in 0..3.pow(size) {
    sizes = List.filled_by(size, at => rhythm / 3.pow(at) % 3)
    notation = sizes.map(count => words[count]).join("-")
    figure = written(notation)
    expect (splitter.split(figure) is not none) == can_be_played(sizes)

    // A crowd is never playable, and without one a rest at the end mends the figure.
    if flaw_of(figure) == :uneven_turns {
      expect splitter.split(written("{notation}-0")) is not none
    } else {
      expect not can_be_played(sizes)
    }
  }
}

test "the reason for a flag is true of a figure of any length" (rhythm: List<Count>, overfull: u8) {
  words: List<Text> = ["0", "3", "14", "135"]
  sizes = List.filled_by(rhythm.size.clamp(4, 16), at => if at == overfull {
    3
  } else {
    Int(rhythm.get(at) else 1)
  })

  notation = sizes.map(count => words[count]).join("-")
  figure = written(notation)
  if splitter.split(figure) is not none { return }
  flaw = flaw_of(figure)
  marked = flaw.pulses(figure).map(pulse => sizes[pulse])
  match flaw {
    :too_many_keys(_) => expect marked == [3]

    // The marked pulses can't be played even with rests all round them.
    :crowded(_) => expect marked.size == 3 and not can_be_played(marked + [0, 0])

    // With no crowd anywhere, it's the going round that can't be done.
    :uneven_turns => expect can_be_played_once(sizes)
  }
}

// How many keys a pulse has.
type Count = Int where 0 <= it <= 2

// Follows each player's strokes in a row, for every choice of who strikes a lone note.
fn can_be_played_once(sizes: [Int]) -> Bool {
  var runs: List<(Int, Int)> = [(0, 0)]
  for size in sizes {
    runs = runs.flat_map(((low, high)) => match size {
      0 => [(0, 0)]
      1 => [(low + 1, 0), (0, high + 1)]
      2 => [(low + 1, high + 1)]
      else => []
    })

    runs.retain(((low, high)) => low <= 2 and high <= 2)
  }

  not runs.is_empty()
}
