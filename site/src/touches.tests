// What the hands do in a test, and whole trials that are made of that.
import test_tabs { BrowserTab, wait }
import ./cues { Cue, Time }
import ./follower { Pace }
import ./hands { Hand, letter_of }
import ./library { Preset }
import ./listening { heard }
import ./parts { Part }
import ./samples { split_of }
import ./trial { Trial }
import ./tuning { Key }

pub data Touch { hand: Hand, number: Key, time: Time }

pub fn hit(key: Key, time: Time) -> Touch { Touch { hand: :strikes, number: key, time } }

pub fn stop(key: Key, time: Time) -> Touch { Touch { hand: :damps, number: key, time } }

// Adds a stop of the key before, 30 ms after each stroke on a different one.
pub fn damped(strokes: [Touch]) -> List<Touch> {
  in_order = strokes.sorted_by(stroke => stroke.time)
  var touches = copy in_order
  for at in 1..in_order.size {
    (before, stroke) = (in_order[at - 1], in_order[at])
    if before.number != stroke.number { touches.push(stop(before.number, stroke.time + 30)) }
  }

  touches
}

pub fn trial_of(preset: Preset, part: Part, pace: Pace, is_helped: Bool = false) -> Trial {
  Trial(split_of(preset.notation), part, pace, is_helped, 0)
}

// Each note of the four rounds, just when it's due.
pub fn due_in(trial: Trial) -> List<Touch> {
  (split, pace) = (trial.pacer.split, trial.pacer.pace)
  List.filled_by(4 * split.size(), pulse => pulse).filter_map(pulse => {
    split.at(pulse).key_of(trial.pacer.part).map(key => hit(key, 1000 + (8 + pulse) * pace))
  })
}

// Plays a trial to its end as the page would, with a frame every `frame` ms. Returns all its cues.
pub fn play_out(edit trial: Trial, touches: [Touch], frame: Int = 100) -> List<Cue> {
  var cues = List<Cue>(), next_frame = 0
  last = stop(1, trial.pacer.time_of(trial.pacer.end()) + 10_000)
  for touch in touches.sorted_by(touch => touch.time) + [last] {
    while next_frame < touch.time and not trial.is_finished {
      cues += trial.advance(next_frame)
      next_frame += frame
    }

    cues += trial.advance(touch.time)
    cues += match touch.hand {
      :strikes => trial.strike(touch.number, touch.time)
      :damps => trial.damp(touch.number, touch.time)
    }
  }

  cues
}

// Plays the page's keys from now until `end`, and checks that each stroke sounds at once.
pub fn play(tab: BrowserTab, touches: [Touch], end: Time) {
  var reached = 0
  for touch in touches.filter(touch => touch.time <= end).sorted_by(touch => touch.time) {
    wait(Duration.from_ms(touch.time - reached))
    reached = touch.time
    before = heard().size
    tab.press(letter_of(touch.hand, touch.number).lower_ascii())
    if touch.hand == :strikes { expect heard()[before..].has("you {touch.number}") }
  }

  wait(Duration.from_ms(end - reached))
}

// Plays the low part of the first figure, stopping each key as it strikes the next.
pub fn play_stones(tab: BrowserTab, strokes: Int, apart: Duration) {
  round = [("h", "d"), ("j", "a"), ("k", "s"), ("k", "s")]
  for stroke in 0..strokes {
    (strike, damp) = round[stroke % 4]
    tab.press(strike)
    tab.press(damp)
    wait(apart)
  }
}
