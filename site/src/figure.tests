test "a figure is read pulse by pulse" {
  expect written("41-2-0-135").pulses == [[1, 4], [2], [], [1, 3, 5]]
}

test "what isn't a figure is refused" {
  expect parse(each("", "1-2-3", "1-2-3-6", "1-2--3", "1-2-3-11", "1-2-3-10", "1-2-3-é")) is none
  expect parse("1-".repeat(15) + "1") is not none
  expect parse("1-".repeat(16) + "1") is none
}

test "an edited figure reads back as it's written" (notes: List<(u8, Key)>) {
  var figure = written("0-0-0-0-0-0")
  for (pulse, key) in notes { figure = figure.toggled(Int(pulse) % 6, key) }
  expect parse(figure.notation()) == figure
}

test "toggling adds a note or takes it out, and leaves the others" {
  expect written("4-2-0-3").toggled(0, 1).notation() == "14-2-0-3"
  expect written("14-2-0-3").toggled(0, 4).notation() == "1-2-0-3"
}

test "a figure grows at its end, and shrinks from it" {
  expect written("1-2-3-4-5").lengthened([]).lengthened([1, 4]).notation() == "1-2-3-4-5-0-14"
  expect written("1-2-3-4-5").shortened().notation() == "1-2-3-4"
}
