import ./cues { Cue }
import ./duet { Duet }
import ./library { Preset }
import ./listening { told }
import ./passes { preset_passed }
import ./report { report_of }
import ./samples { Playable, Pulse, keys_of, split_of }
import ./touches { damped, due_in, play_out }
import ./trail { Gap }
import ./trial { Trial }
import ./tuning { Key }

// By the grid's numbers.
fn pulses(first: Int, last: Int) -> Span { Span { first: first - 1, last: last - 1 } }

test "a loop keeps each note with its player, where a fresh split would move it" {
  round = cut(split_of(Preset.stones.notation), :low, pulses(1, 6)) else panic("it's refused")
  expect keys_of(round, :low) == "1.2.3." and keys_of(round, :high) == ".4.43."
  expect round.figure.notation() == "1-4-2-4-3-0" and round.looped == pulses(1, 6)
  expect keys_of(split_of("1-4-2-4-3-0"), :low) == "1.2..."
}

test "the whole figure is no loop" {
  whole = split_of(Preset.stones.notation)
  expect cut(whole, :low, pulses(1, 8)) == whole and whole.looped is none
}

test "a loop needs four pulses within the figure, and a stroke of yours" {
  river = split_of(Preset.river.notation)
  expect refusal(river, :high, pulses(9, 11)) == :too_short
  expect refusal(river, :high, pulses(9, 9)) == :too_short
  expect refusal(river, :high, pulses(15, 2)) == :past_the_end
  expect refusal(river, :high, pulses(13, 17)) == :past_the_end
  expect refusal(river, :high, pulses(8, 11)) == :no_rest(:low, (9, 10, 7))

  sparse = split_of("1-0-0-0-0-5-0-0")
  expect refusal(sparse, :low, pulses(3, 8)) == :none_is_yours
  expect refusal(sparse, :high, pulses(3, 6)) is none
}

test "a loop of any preset is refused just if going round it would be unplayable" {
  whole = split_of(Preset.all[each(0..6)].notation)
  yours = each(Part.low, Part.high)
  for first in 0..whole.size() {
    for last in first..whole.size() {
      (mine, theirs) =
        (keys_of(whole, yours)[first..last + 1], keys_of(whole, yours.other())[first..last + 1])
      has_rests =
        [mine, theirs].all(keys => keys.repeat(2).split('.').list().all(run => run.size <= 2))
      is_playable = mine.size >= 4 and mine != ".".repeat(mine.size) and has_rests
      round = cut(whole, yours, Span { first, last })
      expect round.map(it => "{keys_of(it, yours)} {keys_of(it, yours.other())}")
        == if is_playable { some("{mine} {theirs}") } else { none }
    }
  }
}

fn looping(notation: Str, part: Part, first: Int, last: Int) -> Duet {
  Duet(figure.written(notation), part).looping(pulses(first, last)) else panic("it's refused")
}

fn trial_of_loop(duet: Duet) -> Trial {
  Trial(duet.round() else panic("it's flagged"), duet.part, 500, false, 0)
}

test "Listen, a duet and a trial each sound just the loop's own strokes, and its gong" (
  preset: Playable,
  part: Part,
  ends: (Pulse, Pulse),
) {
  whole = split_of(preset.notation)
  first = ends.0 % (whole.size() - 3)
  size = 4 + ends.1 % (whole.size() - 3 - first)
  fresh = Duet(preset.figure(), part).looping(Span { first, last: first + size - 1 }) else return

  var duet = copy fresh, listening = copy fresh, trial = trial_of_loop(fresh)
  listening.listen(500, 4500)
  var expected = List<Text>(), in_duet = List<Cue>(), in_listen = List<Cue>()
  for pulse in 0..4 * size {
    (now, strokes) = (5000 + 500 * pulse, whole.pulses[first + pulse % size])
    if pulse % size == 0 { expected.push("{now} gong") }
    if strokes.key_of(part.other()) is some(key) { expected.push("{now} partner {key}") }
    in_listen += listening.advance(now)
    in_duet += duet.advance(now)
    if strokes.key_of(part) is some(key) {
      expected.push("{now} you {key}")
      expect duet.next_key() == key
      in_duet += duet.strike(key, now)
    }
  }

  expect sounds(in_listen) == expected.sorted()
  due = due_in(trial)
  expect sounds(play_out(edit trial, due)) == (expected + ["{5000 + 2000 * size} gong"]).sorted()

  // In a duet, your partner starts with you.
  expect sounds(in_duet) == sounds(in_listen.filter(cue => cue.time >= due[0].time))
  expect duet.trail.gaps == [] and duet.figure == preset.figure()
}

fn sounds(cues: [Cue]) -> List<Text> {
  told(cues.filter(cue => cue.gesture is :gong | :strike(_, _))).sorted()
}

test "hurrying past the top of a loop sounds its gong, and leaves the loop's own notes as gaps" {
  var duet = looping(Preset.river.notation, :high, 4, 9)
  _ = duet.strike(4, 0)
  _ = duet.advance(500)
  for (key, time) in [(Key(3), 1000), (Key(5), 1500)] { _ = duet.strike(key, time) }
  expect sounds(duet.strike(4, 1700)) == ["1700 gong", "1700 you 4"]
  expect duet.trail.gaps == [Gap { pulse: 6, key: 1 }, Gap { pulse: 7, key: 2 }]
}

test "a loop that has just a preset's notes is no pass of that preset" {
  var trial = trial_of_loop(looping("2-{Preset.stones.notation}-0", :low, 2, 9))
  expect trial.pacer.split.figure == Preset.stones.figure()
  _ = play_out(edit trial, damped(due_in(trial)))
  report = report_of(trial) else panic("it isn't finished")
  expect report.is_pass() and report.lines.map(line => line.pulse + 1) == [2, 4, 6, 8]
  expect preset_passed(trial) is none
}
