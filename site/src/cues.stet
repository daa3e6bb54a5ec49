// What the players do to the bronze, and when.
import ./tuning { Key }

pub type Player = you | partner

pub type Gesture = strike(player: Player, key: Key) | damp(player: Player, key: Key) | gong | hush

pub fn Gesture.player(self) -> Player? {
  match self {
    :strike(player, _) | :damp(player, _) => player
    :gong | :hush => none
  }
}

// A time in milliseconds, on the page's clock.
pub type Time = Int

pub data Cue { gesture: Gesture, time: Time }
