// Where the two hands lie on a computer's keyboard. The right hand strikes, and the left one damps.
import ./tuning { Key, keys }

pub type Hand = strikes | damps

const strike_letters: List<Text> = ["H", "J", "K", "L", ";"]
const damp_letters: List<Text> = ["A", "S", "D", "F", "G"]

pub fn letter_of(hand: Hand, key: Key) -> Text {
  if hand == :strikes { strike_letters[key - 1] } else { damp_letters[key - 1] }
}

// `code` is the browser's name for a key's place, so the hands keep their shape on any layout.
pub fn touch_of(code: Str) -> (Hand, Key)? {
  letter = if code == "Semicolon" { ";" } else { try code.strip_prefix("Key") }
  for hand in Hand.all {
    for key in keys {
      if letter_of(hand, key) == letter { return (hand, key) }
    }
  }

  none
}
