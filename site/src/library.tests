import ./splitter

test "only the knot can't be split" {
  for preset in Preset.all {
    expect (splitter.split(preset.figure()) is none) == (preset == :knot)
  }
}

test "a preset is known by its notes" {
  expect preset_of(written("2-3-4-2-4-3-2-4")) == some(:braid)
  expect preset_of(written("2-3-4-2-4-3-2-5")) is none
}
