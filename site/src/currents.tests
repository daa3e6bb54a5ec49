const strokes = [Bead { pulse: 0, key: 1 }, Bead { pulse: 1, key: 2 }, Bead { pulse: 3, key: 2 }]

test "a strand passes through each stroke" {
  expect strand(strokes, :low, 0.0) == "M 38 0 C 38 -23 138 -23 138 -46 C 138 -92 138 -92 138 -138 "
  expect strand([], :low, 0.0) == ""
}

test "a tie doesn't cross a rest" {
  expect ties(strokes, :high) == "M 62 0 C 62 -23 162 -23 162 -46 "
}
