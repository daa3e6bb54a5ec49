// The duet that's on the page, and the clock that drives it.
import ./clock
import ./cues { Cue, Time }
import ./duet { Duet }
import ./figure { Figure }
import ./flaws { flaw_of }
import ./follower { Pace }
import ./library { Preset, preset_of }
import ./parts { Part }
import ./saved
import ./speaker { Speaker }
import ./tuning { Key }

const glide_time = 50.0

// These make from 120 to 750 pulses a minute.
pub const listening_paces: List<Pace> = [500, 400, 300, 250, 200, 150, 120, 100, 80]

pub var duet = Duet(Preset.stones.figure(), :low)
pub var now: Time = 0
pub var listening_speed = 5

// An early stroke moves the duet on at a jump. The picture falls this many pulses behind, and then
// glides after it.
var lag = 0.0

pub live flaw = if @duet.follower is none { some(flaw_of(@duet.figure)) } else { none }
pub live place = @duet.place(@now) - @lag

pub fn strike(key: Key) {
  if @duet.is_listening() { toggle_listening() }
  @now = clock.now()
  Speaker.play(@duet.advance(@now))
  before = @duet.place(@now)
  Speaker.play(@duet.strike(key, @now))
  @lag += @duet.place(@now) - before
  if saved.is_helped { Speaker.play(@duet.damp_for_you(@now)) } else { keep_record() }
}

fn keep_record() {
  speed = @duet.clean_round_speed() else return
  if preset_of(@duet.figure) is some(preset) { saved.offer_record(preset, speed) }
}

pub fn damp(key: Key) {
  @now = clock.now()
  Speaker.play(@duet.damp(key, @now))
}

// Sounds a key without its being part of the duet.
pub fn audition(key: Key) {
  Speaker.play([Cue { gesture: :strike(:you, key), time: clock.now() }])
}

pub fn choose(figure: Figure) { begin(figure, @duet.part, @duet.is_listening()) }

pub fn take_part(part: Part) { begin(@duet.figure, part, @duet.is_listening()) }

pub fn start_over() { choose(@duet.figure) }

pub fn toggle_listening() { begin(@duet.figure, @duet.part, not @duet.is_listening()) }

pub fn set_listening_speed(speed: Int) {
  @listening_speed = speed
  @duet.set_pace(listening_paces[speed])
}

fn begin(take figure: Figure, part: Part, is_listening: Bool) {
  @now = clock.now()
  @duet = Duet(figure, part)
  if is_listening { @duet.listen(listening_paces[@listening_speed], @now) }
  @lag = 0.0
  Speaker.play([Cue { gesture: :hush, time: @now }])
}

// A run is either all helped or all your own, even if it's another tab that switches the help.
task start_over_as_help_changes {
  loop {
    was_helped = saved.is_helped
    await until saved.is_helped != was_helped
    start_over()
  }
}

task keep_time {
  run while @lag != 0.0 or not @duet.is_still(@now)

  loop {
    _ = await Window.next_frame()
    glide(clock.now() - @now)
    @now = clock.now()
    cues = @duet.advance(@now)
    if not cues.is_empty() { Speaker.play(cues) }
  }
}

fn glide(elapsed: Time) {
  @lag *= (-F64(elapsed) / glide_time).exp()
  if @lag.abs() < 0.005 { @lag = 0.0 }
}
