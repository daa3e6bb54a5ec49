// Times are in milliseconds from the start of the trial.
import ./listening { told }
import ./samples { ringing_keys }
import ./touches { trial_of }
import ./trail { Tally }

// Your part is 1 . 2 . 3 . 3 . from 5,000, with a pulse every 500.
fn stones(is_helped: Bool = false) -> Trial { trial_of(:stones, :low, 500, is_helped) }

// Lets frames go by until this time.
fn wait_until(edit trial: Trial, now: Time) {
  for frame in trial.pacer.time_of(trial.pacer.next_pulse - 1) / 50..=now / 50 {
    _ = trial.advance(50 * frame)
  }

  _ = trial.advance(now)
}

fn strike_at(edit trial: Trial, key: Key, now: Time) -> List<Text> {
  wait_until(edit trial, now)
  told(trial.strike(key, now))
}

test "a note is on time within a quarter of a pulse, and can be played within half of one" {
  cases: List<(Time, Verdict)> = [
    (5749, :missed), (5750, :early), (5874, :early), (5875, :on_time),
    (6125, :on_time), (6126, :late), (6249, :late), (6250, :missed),
  ]
  for (time, verdict) in cases {
    var trial = stones()
    expect strike_at(edit trial, 2, time) == ["{time} you 2"]
    wait_until(edit trial, 6250)
    expect trial.verdicts[2] == verdict
      and trial.wrong_keys == if verdict == :missed { 1 } else { 0 }
  }
}

test "a wrong key ends your run, and the note can still be played, once" {
  var trial = stones(is_helped: true)
  _ = strike_at(edit trial, 1, 5000)
  _ = strike_at(edit trial, 4, 5980)
  expect trial.trail.tally.run == 0 and trial.next_key() == 2
  _ = strike_at(edit trial, 2, 6100)
  expect trial.trail.tally.run == 1 and trial.next_key() == 3
  _ = strike_at(edit trial, 2, 6200)
  wait_until(edit trial, 6500)
  expect trial.trail.tally == Tally {} and trial.wrong_keys == 2 and trial.verdicts[2] == :on_time
}

test "a missed note ends your run, and is a gap unless your partner has it too" {
  var trial = stones()
  wait_until(edit trial, 5249)
  expect trial.next_key() == 1 and trial.trail.gaps == []
  wait_until(edit trial, 5250)
  expect trial.next_key() == 2 and trial.trail.gaps == [Gap { pulse: 0, key: 1 }]
  _ = strike_at(edit trial, 2, 6000)
  wait_until(edit trial, 7249)
  expect trial.trail.tally == Tally { run: 1, gaps: 1 }
  wait_until(edit trial, 7250)
  expect trial.trail.tally == Tally { gaps: 1 } and trial.verdicts[4] == :missed
}

test "keys in the count-in are never left ringing, though the help stops them" {
  is_helped = each(true, false)
  var trial = stones(is_helped)
  for (key, time) in [(Key(3), 2000), (Key(4), 3000), (Key(5), 4749), (Key(1), 4760)] {
    _ = strike_at(edit trial, key, time)
  }

  wait_until(edit trial, 5900)
  expect trial.trail.tally == Tally { run: 1 } and trial.wrong_keys == 0
  expect ringing_keys(trial.trail) == if is_helped { [1] } else { [3, 4, 5, 1] }
}

test "a key is left ringing only if its time is up before the closing gong" {
  (time, left_ringing) = each((20_299, 1), (20_300, 0))
  var trial = stones()
  _ = strike_at(edit trial, 3, 20_000)
  _ = strike_at(edit trial, 4, time)

  // This one is outside the four rounds, so it neither stops key 3 nor counts against it.
  _ = strike_at(edit trial, each(1, 3), 20_750)
  wait_until(edit trial, 20_990)
  expect not trial.is_finished
  _ = trial.advance(22_000)
  expect trial.is_finished and not trial.is_still()
  _ = trial.advance(24_750)
  expect trial.trail.tally.left_ringing == left_ringing and trial.is_still()
}

test "of two keys at once, the help stops the wrong one" {
  (first, second) = each((Key(2), Key(4)), (Key(4), Key(2)))
  var trial = stones(is_helped: true)
  _ = strike_at(edit trial, first, 6000)
  expect strike_at(edit trial, second, 6044) == ["6044 you {second}", "6044 you stop 4"]
  expect ringing_keys(trial.trail) == [2]
}

test "the help stops a key once, even if it was struck both in the rounds and after them" {
  var trial = stones(is_helped: true)
  for time in [20_000, 20_750] { _ = strike_at(edit trial, 3, time) }
  expect strike_at(edit trial, 1, 20_800) == ["20800 you 1", "20800 you stop 3"]
  expect ringing_keys(trial.trail) == [1]
}

test "two keys are one stroke for damping only if they're less than 45 ms apart" {
  (time, left_ringing) = each((6044, 0), (6045, 1))
  var trial = stones()
  _ = strike_at(edit trial, 1, 5000)
  _ = strike_at(edit trial, 2, 6000)
  _ = strike_at(edit trial, 4, time)
  expect trial.trail.tally.left_ringing == left_ringing
}

test "a trial that's held up never finishes" {
  var trial = stones()
  wait_until(edit trial, 20_900)
  expect trial.advance(21_101) == [] and trial.advance(30_000) == []
  expect trial.pacer.is_held_up and not trial.is_finished
}
