// Lets a page test hear what the page plays.
import ./cues { Cue, Gesture }
import ./speaker { Speaker }
import ./tuning { Shimmer, keys }

pub data Ear {}

pub Ear is Speaker {
  fn switch_on(self) {}
  fn play(self, _cues: [Cue]) {}
  fn tune(self, _shimmer: Shimmer) {}
}

fn name_of(gesture: Gesture) -> Text {
  match gesture {
    :strike(player, key) => "{player.name} {key}"
    :damp(player, key) => "{player.name} stop {key}"
    :gong => "gong"
    :click => "click"
    :hush => "hush"
  }
}

// Every sound so far, as in "you 1", "partner stop 4" or "gong".
pub fn heard() -> List<Text> {
  Speaker.play.calls.flat_map(call => call.args.cues.map(cue => name_of(cue.gesture)))
}

// Each cue with its time, as in "500 partner 4".
pub fn told(cues: [Cue]) -> List<Text> { cues.map(cue => "{cue.time} {name_of(cue.gesture)}") }

// The keys that have been struck, in a figure's notation, for a pulse of this many milliseconds.
pub fn heard_figure(pace: Int) -> Text {
  strokes = Speaker.play.calls.flat_map(call => call.args.cues.filter_map(cue => {
    if cue.gesture is :strike(_, key) { some((cue.time, key)) } else { none }
  }))

  (first, last) = (strokes[0].0, strokes[strokes.size - 1].0)
  expect strokes.all(((time, _)) => (time - first) % pace == 0)
  pulses = List.filled_by((last - first) / pace + 1, pulse => {
    chord = keys.filter(key => strokes.has((first + pulse * pace, key)))
    if chord.is_empty() { "0" } else { chord.map(key => "{key}").join("") }
  })

  pulses.join("-")
}

// Every cue since the page last started over, as it does for a trial, with its time from then.
// `earlier_by` goes back that many starts more.
pub fn heard_since_start(earlier_by: Int = 0) -> List<Text> {
  cues = Speaker.play.calls.flat_map(call => call.args.cues)
  starts = List.filled_by(cues.size, at => at).filter(at => cues[at].gesture == :hush)
  start = starts.get(starts.size - 1 - earlier_by) else panic("it hasn't started over")
  told(cues[start + 1..].map(cue => Cue { ..cue, time: cue.time - cues[start].time }))
}
