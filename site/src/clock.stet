import ./cues { Time }

pub fn now() -> Time { Clock.monotonic_micros() / 1000 }
