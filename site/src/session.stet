// The duet that's on the page, and the clock that drives it.
import ./clock
import ./cues { Cue, Time }
import ./duet { Duet }
import ./figure { Figure }
import ./flaws { flaw_of }
import ./library { Preset }
import ./parts { Part }
import ./speaker { Speaker }
import ./tuning { Key }

const glide_time = 50.0

pub var duet = Duet(Preset.stones.figure(), :low)
pub var now: Time = 0

// An early stroke moves the duet on at a jump. The picture falls this many pulses behind, and then
// glides after it.
var lag = 0.0

pub live flaw = if @duet.follower is none { some(flaw_of(@duet.figure)) } else { none }
pub live place = @duet.place(@now) - @lag

pub fn strike(key: Key) {
  @now = clock.now()
  Speaker.play(@duet.advance(@now))
  before = @duet.place(@now)
  Speaker.play(@duet.strike(key, @now))
  @lag += @duet.place(@now) - before
}

pub fn damp(key: Key) {
  @now = clock.now()
  Speaker.play(@duet.damp(key, @now))
}

// Sounds a key without its being part of the duet.
pub fn audition(key: Key) {
  Speaker.play([Cue { gesture: :strike(:you, key), time: clock.now() }])
}

pub fn choose(figure: Figure) { begin(Duet(figure, @duet.part)) }

pub fn take_part(part: Part) { begin(Duet(@duet.figure, part)) }

pub fn start_over() { begin(Duet(@duet.figure, @duet.part)) }

fn begin(take fresh: Duet) {
  @now = clock.now()
  @duet = fresh
  @lag = 0.0
  Speaker.play([Cue { gesture: :hush, time: @now }])
}

task keep_time {
  run while @lag != 0.0 or not @duet.is_still(@now)

  loop {
    _ = await Window.next_frame()
    glide(clock.now() - @now)
    @now = clock.now()
    cues = @duet.advance(@now)
    if not cues.is_empty() { Speaker.play(cues) }
  }
}

fn glide(elapsed: Time) {
  @lag *= (-F64(elapsed) / glide_time).exp()
  if @lag.abs() < 0.005 { @lag = 0.0 }
}
