import ./figure { written }
import ./library { Preset }
import ./trail { Tally }

// The low part is 1 . 2 . 3 . 3 . and the high part is . 4 . 4 3 . 3 5.
fn stones(part: Part = :low) -> Duet { Duet(Preset.stones.figure(), part) }

fn told(cues: [Cue]) -> List<Text> {
  cues.map(cue => match cue.gesture {
    :strike(player, key) => "{cue.time} {player.name} {key}"
    :damp(player, key) => "{cue.time} {player.name} stop {key}"
    :gong => "{cue.time} gong"
    :hush => "{cue.time} hush"
  })
}

test "your partner fills your rests, shares the middle key and damps as a player should" {
  var duet = stones()
  expect told(duet.strike(1, 0)) == ["0 gong", "0 you 1"]
  expect told(duet.advance(480)) == ["500 partner 4"]
  expect told(duet.strike(2, 800)) == ["800 you 2"]
  expect told(duet.damp(1, 820)) == ["820 you stop 1"]
  expect told(duet.advance(1190)) == ["1200 partner 4"]
  expect told(duet.strike(3, 1600)) == ["1600 you 3", "1600 partner stop 4", "1600 partner 3"]
  expect duet.trail.tally == Tally { run: 3 }
}

test "played in time, the two parts sound every note of the figure and no other" {
  for preset in Preset.all.filter(preset => preset != :knot) {
    figure = preset.figure()
    var duet = Duet(figure, each(Part.low, Part.high)), heard = List<Cue>()
    for pulse in 0..3 * figure.size() {
      heard += duet.advance(500 * pulse)
      if duet.key_at(pulse, duet.part) is some(key) { heard += duet.strike(key, 500 * pulse) }
    }

    for pulse in figure.size()..3 * figure.size() {
      expect keys_struck(heard, 500 * pulse) == Set.of(figure.pulses[pulse % figure.size()])
    }

    expect duet.trail.gaps == []
  }
}

fn keys_struck(cues: [Cue], time: Time) -> Set<Key> {
  Set.of(cues.filter_map(cue => if cue.time == time and cue.gesture is :strike(_, key) {
    some(key)
  } else {
    none
  }))
}

test "a wrong key leaves a gap, unless your partner has the same note" {
  var duet = stones()
  _ = duet.strike(1, 0)
  _ = duet.strike(5, 1000)
  _ = duet.strike(5, 2000)
  expect duet.trail.gaps == [Gap { pulse: 2, key: 2 }] and duet.trail.tally.run == 0
}

test "coming in before your partner leaves a gap in their part" {
  var duet = stones()
  _ = duet.strike(1, 0)
  expect told(duet.strike(2, 300)) == ["300 you 2"]
  expect duet.trail.gaps == [Gap { pulse: 1, key: 4 }]
}

test "the notes before your first stroke aren't gaps" {
  var duet = stones(:high)
  expect told(duet.strike(2, 0)) == ["0 you 2"] and not duet.has_begun()
  _ = duet.strike(4, 500)
  expect duet.has_begun() and duet.trail.gaps == []
}

test "with no parts to play, the keys sound alone and then all is still" {
  var duet = Duet(written(each("14-14-14-14", "0-0-0-0")), :low)
  expect told(duet.strike(1, 0)) == ["0 you 1"] and not duet.is_still(0)
  expect duet.advance(5000) == [] and duet.is_still(5000) and duet.next_key() is none
}

test "however you play, each note of the figure that has gone by was struck or is a gap" (
  preset: Preset,
  part: Part,
  strokes: List<(Key, u8)>,
) {
  var duet = Duet(preset.figure(), part), now = 0
  first = duet.follower?.next_stroke() else return
  for (key, wait) in strokes[..min(strokes.size, 20)] {
    now += 8 * Int(wait)
    _ = duet.strike(key, now)
  }

  for pulse in first..=(duet.follower?.beat?.pulse else -1) {
    for key in duet.chord_at(pulse) {
      is_struck = duet.trail.notes.any(note => {
        note.stroke.pulse == pulse and note.stroke.key == key and not note.stroke.is_stray
      })

      expect is_struck != duet.trail.gaps.has(Gap { pulse, key })
    }
  }
}

test "the gong sounds even if you hurry past it" {
  var duet = Duet(written("1-0-0-5"), :high)
  _ = duet.strike(5, 0)
  expect told(duet.strike(5, 200)) == ["200 gong", "200 you 5"]
}
