import ./samples { split_of }

// The low part is 1 . 2 . 3 . 3 . and the high part is . 4 . 4 3 . 3 5.
fn stones(part: Part = :low) -> Follower { Follower(split_of("1-4-2-4-3-0-3-5"), part) }

// Plays your next stroke rightly, after your partner has counted whatever is due.
fn play_next(edit follower: Follower, now: Time) {
  while follower.step(now, 0) is not none {}
  key = follower.your_key(follower.next_stroke() else 0) else panic("you have a stroke")
  _ = follower.hear(key, now)
}

test "nothing starts until you strike your first key" {
  var follower = stones(:high)
  expect follower.step(9000, 0) is none and follower.hear(1, 9000) == :false_start
  expect follower.place(9000) == 1.0
  expect follower.hear(4, 9500) == :on_pulse(1, false)
}

test "your partner counts the pulse between your strokes, and then waits" {
  var follower = stones()
  play_next(edit follower, 1000)
  expect follower.step(1469, 30) is none
  expect follower.step(1470, 30) == Beat { pulse: 1, time: 1500 }
  expect follower.place(1750) == 1.5 and not follower.is_waiting(1750)
  expect follower.step(60_000, 30) is none
  expect follower.place(60_000) == 2.0 and follower.is_waiting(60_000)
}

test "your first two strokes set the pace, and later ones pull it half of the way" {
  var follower = stones()
  for time in [0, 600] { play_next(edit follower, time) }
  expect follower.pace == 300
  play_next(edit follower, 1000)
  expect follower.pace == 250
  play_next(edit follower, 1580)
  expect follower.pace == 270
}

test "a hesitation slows your partner a little, and a break not at all" {
  var follower = stones()
  for time in [0, 800, 3800] { play_next(edit follower, time) }
  expect follower.pace == 500
  play_next(edit follower, 60_000)
  expect follower.pace == 500
}

test "your partner settles on any steady pace, from any other" (first: Pace, second: Pace) {
  var follower = stones(), now = 0
  for stroke in 0..40 {
    now += 2 * (if stroke < 8 { first } else { second })
    play_next(edit follower, now)
  }

  expect follower.pace == second
}

test "a wrong key takes its pulse" {
  var follower = stones()
  play_next(edit follower, 0)
  expect follower.hear(each(3, 5), 1000) == :on_pulse(2, false)
}

test "two keys at once are one stroke" {
  var follower = stones()
  play_next(edit follower, 0)
  expect follower.hear(2, 20) == :second_key and follower.next_stroke() == 2
}

test "the key that you missed is a correction, or plays its note if it comes at once" {
  (time, heard) = each((1044, Heard.right_after_wrong(2)), (1045, Heard.correction))
  var follower = stones()
  play_next(edit follower, 0)
  _ = follower.hear(5, 1000)
  expect follower.hear(2, time) == heard and follower.next_stroke() == 4
}

test "your partner finds you after a dropped note" {
  var follower = stones()
  play_next(edit follower, 0)
  expect follower.hear(3, 2100) == :on_pulse(4, false)
}

test "after the page is held up, your partner goes on from now" {
  var follower = stones()
  play_next(edit follower, 0)
  expect follower.step(5000, 0) == Beat { pulse: 1, time: 5000 }
}

test "a slow pace is taken up, though you have just one stroke in eight pulses" {
  var follower = Follower(split_of("1-0-0-0-5-0-0-0"), :low)
  for time in [0, 8000, 16_000] { play_next(edit follower, time) }
  expect follower.pace == 1000
  play_next(edit follower, 16_000 + 8 * 1501)
  expect follower.pace == 1000
}
