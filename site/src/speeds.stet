// The speeds that you can choose, for Listen and for a trial.
import ./follower { Pace }

// These make from 120 to 750 pulses a minute.
pub const paces: List<Pace> = [500, 400, 300, 250, 200, 150, 120, 100, 80]

pub fn faster_than(pace: Pace) -> Pace? { paces.first_where(other => other < pace) }
