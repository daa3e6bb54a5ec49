test "a pair sits on either side of its key's pitch" {
  expect pair_of(:key(1), 60) == Pair { lower: 4290, upper: 4350 }
  expect pair_of(:key(5), 25) == Pair { lower: 6868, upper: 6893 }
  expect pair_of(:gong, 100) == Pair { lower: 1030, upper: 1130 }
}

expect hertz_text(6868) == "686.8"
