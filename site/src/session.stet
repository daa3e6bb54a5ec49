// The duet that's on the page, and the clock that drives it.
import ./clock
import ./cues { Time }
import ./duet { Duet }
import ./library { Preset }
import ./speaker { Speaker }
import ./tuning { Key }

pub var duet = Duet(Preset.stones.figure(), :low)
pub var now: Time = 0

pub fn strike(key: Key) {
  @now = clock.now()
  Speaker.play(@duet.strike(key, @now))
}

pub fn damp(key: Key) {
  @now = clock.now()
  Speaker.play(@duet.damp(key, @now))
}

task keep_time {
  run while not @duet.is_still(@now)

  loop {
    _ = await Window.next_frame()
    @now = clock.now()
    cues = @duet.advance(@now)
    if not cues.is_empty() { Speaker.play(cues) }
  }
}
