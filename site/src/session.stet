// The duet or the trial that's on the page, and the clock that drives it.
import ./clock
import ./cues { Cue, Time }
import ./duet { Duet }
import ./figure { Figure }
import ./flaws { flaw_of }
import ./follower { Pace }
import ./library { Preset, preset_played }
import ./pacer { click_pulses }
import ./parts { Part, Span }
import ./saved
import ./speaker { Speaker }
import ./trial { Trial }
import ./tuning { Key }

const glide_time = 50.0

// Your hands may play on after a hold-up, and begin a duet before you've read why the trial ended.
const time_to_read = 10_000

pub var duet = Duet(Preset.stones.figure(), :low)
pub var now: Time = 0
pub var listening_pace: Pace = 150

// While there's a trial, running or finished, it takes your keys and the duet waits at its top.
pub var trial: Trial? = none

// When a hold-up abandoned a trial, if that's how this duet came about.
var held_up_at: Time? = none

// An early stroke moves the duet on at a jump. The picture falls this many pulses behind, and then
// glides after it.
var lag = 0.0

pub live looped = @duet.looped()
pub live flaw = if @duet.follower is none { some(flaw_of(@duet.figure)) } else { none }
pub live can_start_trial = @duet.round()?.has_strokes(@duet.part) else false

// The notice of a hold-up stays until you've had time to read it, and have played on.
live was_just_held_up = @held_up_at is some(time) and @now < time + time_to_read

pub live tells_of_hold_up =
  @was_just_held_up or (@held_up_at is not none and @duet.trail.your_stroke is none)

// What the views show comes from the trial while there's one, and otherwise from the duet.
pub live has_begun = @trial is not none or @duet.has_begun()
pub live pace = if @trial is some(trial) { some(trial.pacer.pace) } else { @duet.pace() }
pub live place = @trial?.pacer.place(@now) else (@duet.place(@now) - @lag)
pub live trail = @trial?.trail else @duet.trail
pub live is_still = @trial?.is_still() else @duet.is_still(@now)
pub live clicks = if @trial is none { [] } else { click_pulses }

// The first pulse that's still to come. In a trial, your next stroke may be just before it.
pub live next_pulse = @trial?.pacer.next_pulse else @duet.next_pulse()
pub live next_stroke = if @trial is some(trial) { trial.next_stroke() } else { @duet.next_stroke() }
pub live next_key = if @trial is some(trial) { trial.next_key() } else { @duet.next_key() }

pub fn key_to_play(pulse: Int) -> Key? {
  if @trial is some(trial) { trial.key_to_play(pulse) } else { @duet.key_to_play(pulse) }
}

// A duet goes round for ever, but a trial has a beginning and an end.
pub fn has_pulse(pulse: Int) -> Bool {
  if @trial is some(trial) { 0 <= pulse < trial.pacer.end() } else { true }
}

pub fn strike(key: Key) {
  @now = clock.now()
  advance_trial()
  if edit @trial is some(trial) {
    Speaker.play(trial.strike(key, @now))
  } else {
    strike_in_duet(key)
  }
}

fn strike_in_duet(key: Key) {
  if @duet.is_listening() { toggle_listening() }
  Speaker.play(@duet.advance(@now))
  before = @duet.place(@now)
  Speaker.play(@duet.strike(key, @now))
  @lag += @duet.place(@now) - before
  if saved.is_helped { Speaker.play(@duet.damp_for_you(@now)) } else { keep_best() }
}

fn keep_best() {
  speed = @duet.clean_round_speed() else return
  round = @duet.round() else return
  if preset_played(round) is some(preset) { saved.offer_best(preset, speed) }
}

pub fn damp(key: Key) {
  @now = clock.now()
  advance_trial()
  Speaker.play(
    if edit @trial is some(trial) { trial.damp(key, @now) } else { @duet.damp(key, @now) }
  )
}

// For a part that can have one.
pub fn start_trial(pace: Pace) {
  round = @duet.round() else panic("a flagged figure has no trial")
  saved.set_trial_pace(pace)
  begin(@duet.afresh(), false)
  @trial = Trial(round, @duet.part, pace, saved.is_helped, @now)
}

// Brings any trial up to `now`. One that was held up is gone afterward, so the duet takes your key.
fn advance_trial() {
  edit running = @trial else return
  was_finished = copy running.is_finished
  cues = running.advance(@now)
  if not cues.is_empty() { Speaker.play(cues) }
  if running.pacer.is_held_up {
    start_over()
    @held_up_at = @now
  } else if running.is_finished and not was_finished {
    saved.offer_pass(copy running)
  }
}

// Sounds a key without its being part of the duet.
pub fn audition(key: Key) {
  Speaker.play([Cue { gesture: :strike(:you, key), time: clock.now() }])
}

pub fn choose(figure: Figure) { begin(Duet(figure, @duet.part), @duet.is_listening()) }

// Only the other part clears a loop.
pub fn take_part(part: Part) {
  if part == @duet.part {
    start_over()
  } else {
    begin(Duet(@duet.figure, part), @duet.is_listening())
  }
}

// For a loop that you can have.
pub fn choose_loop(span: Span) {
  claim never uses Storage

  begin(@duet.looping(span) else panic("that loop is refused"), @duet.is_listening())
}

pub fn clear_loop() {
  claim never uses Storage

  choose(@duet.figure)
}

pub fn start_over() { begin(@duet.afresh(), @duet.is_listening()) }

pub fn toggle_listening() { begin(@duet.afresh(), not @duet.is_listening()) }

pub fn set_listening_pace(chosen: Pace) {
  @listening_pace = chosen
  @duet.set_pace(chosen)
}

fn begin(take fresh: Duet, is_listening: Bool) {
  @now = clock.now()
  @duet = fresh
  @trial = none
  @held_up_at = none
  if is_listening { @duet.listen(@listening_pace, @now) }
  @lag = 0.0
  Speaker.play([Cue { gesture: :hush, time: @now }])
}

// A run is either all helped or all your own, even if it's another tab that switches the help.
task start_over_as_help_changes {
  loop {
    was_helped = saved.is_helped
    await until saved.is_helped != was_helped
    start_over()
  }
}

task abandon_trial_as_speed_changes {
  loop {
    await until @trial is some(trial)
      and not trial.is_finished
      and trial.pacer.pace != saved.trial_pace
    start_over()
  }
}

// `now` stands still unless this runs, so whatever waits for a time has to keep it running.
task keep_time {
  run while @lag != 0.0 or not @is_still or @was_just_held_up

  loop {
    _ = await Window.next_frame()
    glide(clock.now() - @now)
    @now = clock.now()
    advance_trial()
    cues = @duet.advance(@now)
    if not cues.is_empty() { Speaker.play(cues) }
  }
}

fn glide(elapsed: Time) {
  @lag *= (-F64(elapsed) / glide_time).exp()
  if @lag.abs() < 0.005 { @lag = 0.0 }
}
