import ./library { Preset }
import ./listening { told }
import ./samples { split_of }

fn pacer_for(preset: Preset, part: Part, pace: Pace) -> Pacer {
  Pacer(split_of(preset.notation), part, pace, 0)
}

// Advances every `frame` milliseconds, from `from` up to `to`.
fn run(edit pacer: Pacer, from: Time, to: Time, frame: Int = 10) -> List<Text> {
  var cues = List<Cue>()
  for step in 0..=(to - from) / frame { cues += pacer.advance(from + step * frame) }
  told(cues)
}

test "four clicks count you in, and a gong alone follows four rounds" {
  var pacer = pacer_for(:stones, :low, 500)
  heard = run(edit pacer, 0, 30_000, frame: each(7, 16, 130))
  expect heard.filter(sound => not sound.contains("partner")) == [
    "1000 click", "2000 click", "3000 click", "4000 click",
    "5000 gong", "9000 gong", "13000 gong", "17000 gong", "21000 gong",
  ]
  expect heard[5..15] == [
    "5500 partner 4", "6500 partner 4", "7000 partner stop 4", "7000 partner 3", "8000 partner 3",
    "8500 partner stop 3", "8500 partner 5", "9000 gong", "9500 partner stop 5", "9500 partner 4",
  ]
  expect heard.count(sound => sound.contains("partner") and not sound.contains("stop")) == 20
  expect heard[heard.size - 2..] == ["20500 partner 5", "21000 gong"] and not pacer.is_held_up
}

test "the count-in is at the chosen pace, and your partner doesn't play on the closing gong" {
  var pacer = pacer_for(:braid, :high, 200)
  heard = run(edit pacer, 0, 10_000)
  expect heard[..6]
    == ["1000 click", "1400 click", "1800 click", "2200 click", "2600 gong", "2600 partner 2"]
  expect heard.filter(sound => sound.starts_with("9000")) == ["9000 gong"]
  expect heard.last() == "9000 gong"
}

test "a pulse may be 100 ms late and keep its time, but any later ends the trial" {
  var pacer = pacer_for(:stones, :low, 500)
  _ = run(edit pacer, 0, 10_100)
  var late = copy pacer
  expect told(pacer.advance(10_600)) == ["10500 partner 4"] and not pacer.is_held_up
  expect run(edit late, 10_601, 30_000) == [] and late.is_held_up
}

test "a time belongs to the nearest pulse, or the later if it's halfway" {
  pacer = pacer_for(:stones, :low, 500)
  expect [0, 4749, 4750, 5249, 5250].map(time => pacer.nearest_pulse(time)) == [-10, -1, 0, 0, 1]
}
