import ./figure { written }
import ./parts { Part }
import ./samples { keys_of }

// Both parts, with a dot for each rest.
fn parts_of(notation: Str) -> (Text, Text)? {
  found = try split(written(notation))
  (keys_of(found, :low), keys_of(found, :high))
}

test "three keys are split as in Bali, with the middle one shared" {
  expect parts_of("2-3-4-2-4-3-2-4") == some(("23.2.32.", ".34.43.4"))
}

test "two keys at once go one to each part" {
  expect parts_of("14-2-3-14-2-3") == some(("12.12.", "4.34.3"))
}

test "a player reaches across the middle to give the other a rest" {
  expect parts_of("1-2-1-5-0-0") == some(("1.1...", ".2.5.."))
}

test "a run that crosses from the end to the beginning is broken too" {
  expect parts_of("1-1-0-5-0-2") == some(("11....", "...5.2"))
}

test "a figure of rests has two parts of rests" {
  expect parts_of("0-0-0-0") == some(("....", "...."))
}

test "these can't be split" {
  expect parts_of(each("135-0-0-0", "14-14-2-0", "14-2-14-0", "14-0-2-14", "14-2-2-2")) is none
}

test "nobody is left with nothing to play" (notes: List<(u8, Key)>) {
  var figure = written("0-0-0-0-0-0-0")
  for (pulse, key) in notes { figure = figure.toggled(Int(pulse) % 7, key) }
  if figure.is_silent() { return }
  found = split(figure) else return
  for part in Part.all {
    expect found.pulses.any(strokes => strokes.key_of(part) is not none)
  }
}
