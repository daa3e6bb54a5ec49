// What the players do to the bronze, and when.
import ./tuning { Key }

pub type Player = you | partner

// A click counts you in to a trial.
pub type Gesture =
  | strike(player: Player, key: Key)
  | damp(player: Player, key: Key)
  | gong
  | click
  | hush

pub fn Gesture.player(self) -> Player? {
  match self {
    :strike(player, _) | :damp(player, _) => player
    :gong | :click | :hush => none
  }
}

// A time in milliseconds, on the page's clock.
pub type Time = Int

pub data Cue { gesture: Gesture, time: Time }

// Your partner's notes are cued this many milliseconds ahead, so they needn't fall on a frame.
pub const lead = 30

// A stroke that has waited this many milliseconds for the sound to start is dropped.
const stale_time = 400

// The cues that are still worth playing, in their order.
pub fn still_due(cues: [Cue], now: Time) -> List<Cue> {
  claim result == cues.filter(cue => cue.gesture is :damp(_, _) | :hush or now - cue.time < 400)

  // A key that the page shows as stopped must not ring on, however late its stop is.
  claim every cue in cues {
    if cue.gesture is :damp(_, _) | :hush { result.has(cue) }
  }

  cues.filter(cue => match cue.gesture {
    :strike(_, _) | :gong | :click => cue.time > now - stale_time
    :damp(_, _) | :hush => true
  })
}
