import ./library { Preset }
import ./splitter

fn split_of(notation: Str) -> Split {
  splitter.split(figure.written(notation)) else panic("it can't be split")
}

// By the grid's numbers.
fn pulses(first: Int, last: Int) -> Span { Span { first: first - 1, last: last - 1 } }

// A part's keys, with a dot for each rest.
fn keys_of(split: Split, part: Part) -> Text {
  split.pulses.map(strokes => strokes.key_of(part).map(key => "{key}") else ".").join("")
}

test "a loop keeps each note with its player, where a fresh split would move it" {
  round = cut(split_of(Preset.stones.notation), :low, pulses(1, 6)) else panic("it's refused")
  expect keys_of(round, :low) == "1.2.3." and keys_of(round, :high) == ".4.43."
  expect round.figure.notation() == "1-4-2-4-3-0" and round.looped == pulses(1, 6)
  expect keys_of(split_of("1-4-2-4-3-0"), :low) == "1.2..."
}

test "the whole figure is no loop" {
  whole = split_of(Preset.stones.notation)
  expect cut(whole, :low, pulses(1, 8)) == whole and whole.looped is none
}

test "a loop needs four pulses within the figure, and a stroke of yours" {
  river = split_of(Preset.river.notation)
  expect refusal(river, :high, pulses(9, 11)) == :too_short
  expect refusal(river, :high, pulses(9, 9)) == :too_short
  expect refusal(river, :high, pulses(15, 2)) == :past_the_end
  expect refusal(river, :high, pulses(13, 17)) == :past_the_end
  expect refusal(river, :high, pulses(8, 11)) == :no_rest(:low, (9, 10, 7))

  sparse = split_of("1-0-0-0-0-5-0-0")
  expect refusal(sparse, :low, pulses(3, 8)) == :none_is_yours
  expect refusal(sparse, :high, pulses(3, 6)) is none
}

test "a loop of any preset is refused just if going round it would be unplayable" {
  whole = split_of(Preset.all[each(0..6)].notation)
  yours = each(Part.low, Part.high)
  for first in 0..whole.size() {
    for last in first..whole.size() {
      (mine, theirs) =
        (keys_of(whole, yours)[first..last + 1], keys_of(whole, yours.other())[first..last + 1])
      has_rests =
        [mine, theirs].all(keys => keys.repeat(2).split('.').list().all(run => run.size <= 2))
      is_playable = mine.size >= 4 and mine != ".".repeat(mine.size) and has_rests
      round = cut(whole, yours, Span { first, last })
      expect round.map(it => "{keys_of(it, yours)} {keys_of(it, yours.other())}")
        == if is_playable { some("{mine} {theirs}") } else { none }
    }
  }
}
