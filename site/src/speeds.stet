// A speed is in pulses a minute, and a pace is the length of one pulse. These are the ones that you
// can choose, for Listen and for a trial.
import ./follower { Pace }

// These make from 120 to 750 pulses a minute.
pub const paces: List<Pace> = [500, 400, 300, 250, 200, 150, 120, 100, 80]

pub fn faster_than(pace: Pace) -> Pace? { paces.first_where(other => other < pace) }

// Where a slider stands for one of those.
pub fn step_of(pace: Pace) -> Int { paces.find(pace) else panic("that isn't one of the paces") }

pub fn pulses_a_minute(pace: Pace) -> Int { (60_000 + pace / 2) / pace }
