import ./samples { ringing_keys }

fn played(strokes: [(Key, Time)]) -> Trail {
  var trail = Trail()
  for pulse, (key, time) in strokes { trail.strike(Stroke { player: :you, key, pulse, time }) }
  trail
}

test "the latest key may ring until it dies away" {
  var trail = played([(2, 0)])
  trail.age(3999, 1.0)
  expect ringing_keys(trail) == [2]
  trail.age(4000, 1.0)
  expect ringing_keys(trail) == [] and trail.tally == Tally { run: 1 }
}

test "a key that's stopped soon after the next stroke isn't left ringing" {
  var trail = played([(1, 0), (2, 500)])
  trail.age(1200, 1.5)
  trail.damp(:you, 1, 1.5)
  trail.age(3000, 2.0)
  expect ringing_keys(trail) == [2] and trail.tally == Tally { run: 2 }
  expect trail.notes[0].stopped_at == 1.5
}

test "a key that's left ringing counts once, and ends the run" {
  var trail = played([(1, 0), (2, 500)])
  trail.age(1201, 2.0)
  trail.age(1300, 2.0)
  expect trail.tally == Tally { left_ringing: 1 }
  expect trail.notes.map(note => note.is_left_ringing) == [true, false]
}

test "playing fast is no way out of damping" {
  expect played([(1, 0), (2, 100), (1, 200), (2, 300)]).tally.left_ringing == 2
}

test "a key that's struck again needs no damping" {
  trail = played([(3, 0), (3, 500), (3, 1000)])
  expect ringing_keys(trail) == [3] and trail.tally == Tally { run: 3 }
}

test "a key that dies away in the time allowed isn't left ringing" {
  var trail = played([(1, 0), (2, 3500)])
  trail.age(9000, 2.0)
  expect trail.tally.left_ringing == 0
}

test "your partner's strokes and damping leave your keys alone" {
  var trail = played([(3, 0)])
  trail.strike(Stroke { player: :partner, key: 4, pulse: 1, time: 100 })
  trail.damp(:partner, 3, 1.0)
  trail.age(2000, 2.0)
  expect ringing_keys(trail) == [3] and trail.tally == Tally { run: 1 }
}

test "a long trail forgets old notes, but not one that's ringing" {
  trail = played([(Key(1), 0)] + List.filled(200, (Key(2), 10)))
  expect trail.notes.size == 80 and ringing_keys(trail) == [1, 2]
}
