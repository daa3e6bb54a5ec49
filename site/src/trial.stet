// A trial, in which your keys are judged against your partner's steady pace.
import ./cues { Cue, Time }
import ./follower { Pace, fumble_time }
import ./pacer { Pacer }
import ./parts { Part, Split }
import ./score { key_for }
import ./trail { Gap, Stroke, Tally, Trail, Verdict }
import ./tuning { Key }

pub type Trial {
  pub readonly pacer: Pacer,
  pub readonly is_helped: Bool,
  // There's an item for each pulse of the four rounds. It's none for a rest, or a note to come.
  pub readonly verdicts: List<Verdict?>,
  pub readonly wrong_keys: Int = 0,
  pub readonly trail: Trail = Trail(),
  pub readonly is_finished: Bool = false,
}
  claim @verdicts.size == 4 * @pacer.split.pulses.size
  claim every pulse, verdict in @verdicts {
    verdict is none or written_key(@pacer, pulse) is not none
  }
  // It's finished only once the closing gong has been played, and each of your notes is judged.
  claim if @is_finished {
    @pacer.next_pulse > @verdicts.size
      and not @pacer.is_held_up
      and every pulse, verdict in @verdicts {
        verdict is not none or written_key(@pacer, pulse) is none
      }
  }
  claim every method { goes_on_from(old self, self) }

pub spec fn written_key(pacer: Pacer, pulse: Int) -> Key? {
  key_for(pacer.split, pacer.part, :you, pulse)
}

// A trial keeps its terms, a note is judged just once, and nothing counts after the closing gong.
spec fn goes_on_from(before: Trial, after: Trial) -> Bool {
  after.pacer.is_as(before.pacer)
    and after.is_helped == before.is_helped
    and (every pulse, verdict in before.verdicts {
      verdict is none or after.verdicts.get(pulse) == some(verdict)
    })
    and if before.is_finished {
      after.is_finished
        and after.wrong_keys == before.wrong_keys
        and after.trail.tally == before.trail.tally
    } else {
      true
    }
}

pub fn Trial.new(take split: Split, part: Part, pace: Pace, is_helped: Bool, now: Time) -> Trial {
  require split.has_strokes(part)
  claim identical(result.pacer, Pacer(split, part, pace, now)) and result.is_helped == is_helped
  claim every verdict in result.verdicts { verdict is none }
  claim result.wrong_keys == 0 and result.trail.tally == Tally {} and not result.is_finished

  pacer = Pacer(split, part, pace, now)
  Trial { pacer, is_helped, verdicts: List.filled(pacer.end(), none) }
}

// Your key on this pulse, if that note is neither played nor missed.
pub fn Trial.key_to_play(self, pulse: Int) -> Key? {
  if not 0 <= pulse < @verdicts.size or @verdicts[pulse] is not none { return none }
  @pacer.split.at(pulse).key_of(@pacer.part)
}

// The pulse of your first note that's neither played nor missed.
pub fn Trial.next_stroke(self) -> Int? {
  claim if result is some(next) { is_to_play(self, next) }
  claim every pulse in 0..(result else @verdicts.size) { not is_to_play(self, pulse) }

  for pulse in 0..@verdicts.size {
    if @key_to_play(pulse) is not none { return pulse }
  }

  none
}

spec fn is_to_play(trial: Trial, pulse: Int) -> Bool {
  trial.verdicts.get(pulse) is some(none) and written_key(trial.pacer, pulse) is not none
}

pub fn Trial.next_key(self) -> Key? {
  claim result == if @next_stroke() is some(next) { written_key(@pacer, next) } else { none }

  @key_to_play(try @next_stroke())
}

// Whether nothing more will happen until you play.
pub fn Trial.is_still(self) -> Bool {
  @is_finished and not @trail.notes.any(note => note.is_ringing())
}

// Plays the pulses that have fallen due. This is the only way in which your partner moves on.
pub fn Trial.advance(edit self, now: Time) -> List<Cue> {
  claim is_paced_alone(old @pacer, @pacer, now, result)
  claim has_missed(old self, self, now) and @wrong_keys == old @wrong_keys
  claim @is_finished
    == (old @is_finished
      or (not @pacer.is_held_up and now >= @pacer.top + @verdicts.size * @pacer.pace))

  cues = @pacer.advance(now)
  if not @is_finished {
    for cue in cues { @show_partner(cue) }
  }

  @catch_up(now)
  if not @pacer.is_held_up and now >= @pacer.time_of(@pacer.end()) { @is_finished = true }
  cues
}

// Your partner does just what they would with nobody else there.
spec fn is_paced_alone(before: Pacer, after: Pacer, now: Time, cues: [Cue]) -> Bool {
  var alone = before
  played = alone.advance(now)
  cues == played and identical(after, alone)
}

spec fn has_missed(before: Trial, after: Trial, now: Time) -> Bool {
  every pulse in 0..before.verdicts.size {
    after.verdicts.get(pulse) == some(verdict_by(before, pulse, now))
  }
}

// A note that's still unplayed is missed from halfway to the next pulse.
spec fn verdict_by(trial: Trial, pulse: Int, now: Time) -> Verdict? {
  if trial.verdicts.get(pulse) is some(some(verdict)) { return verdict }
  is_past = 2 * lateness(trial.pacer, pulse, now) >= trial.pacer.pace
  if is_past and written_key(trial.pacer, pulse) is not none { :missed } else { none }
}

spec fn lateness(pacer: Pacer, pulse: Int, now: Time) -> Int {
  now - pacer.top - pulse * pacer.pace
}

pub fn Trial.strike(edit self, key: Key, now: Time) -> List<Cue> {
  // Your key sounds at once, and nothing reaches your partner.
  claim result.first() == Cue { gesture: :strike(:you, key), time: now }
  claim every cue in result[1..] { @is_helped and cue.gesture is :damp(:you, _) }
  claim identical(@pacer, old @pacer) and @is_finished == old @is_finished

  claim has_judged(old self, self, key, now)

  @catch_up(now)
  stroke = Stroke { player: :you, key, pulse: @pacer.nearest_pulse(now), time: now }
  var rings_on = key
  if not @is_finished and 0 <= stroke.pulse < @pacer.end() {
    @judge(stroke)
    rings_on = (@trail.your_stroke else panic("you have just struck")).key
  } else {
    @trail.strike_outside(stroke)
  }

  var cues: List<Cue> = [Cue { gesture: :strike(:you, key), time: now }]
  if @is_helped {
    cues += @trail.damp_all_but(:you, rings_on, @pacer.place(now), now)
  }

  cues
}

// The key plays the nearest pulse's note, or it's a wrong key, or it's outside the four rounds.
spec fn has_judged(before: Trial, after: Trial, key: Key, now: Time) -> Bool {
  (pace, nearest) = (before.pacer.pace, before.pacer.nearest_pulse(now))
  is_inside = not before.is_finished and 0 <= nearest < before.verdicts.size
  plays =
    is_inside and written_key(before.pacer, nearest) == key and before.verdicts[nearest] is none
  late_by = lateness(before.pacer, nearest, now)
  timing: Verdict = if 4 * late_by < -pace {
    :early
  } else if 4 * late_by > pace {
    :late
  } else {
    :on_time
  }

  after.wrong_keys == before.wrong_keys + (if is_inside and not plays { 1 } else { 0 })
    and every pulse in 0..before.verdicts.size {
      after.verdicts.get(pulse) == some(
        if plays and pulse == nearest { some(timing) } else { verdict_by(before, pulse, now) }
      )
    }
}

pub fn Trial.damp(edit self, key: Key, now: Time) -> List<Cue> {
  claim result == [Cue { gesture: :damp(:you, key), time: now }]
  claim identical(@pacer, old @pacer) and @is_finished == old @is_finished
  claim has_missed(old self, self, now) and @wrong_keys == old @wrong_keys

  @catch_up(now)
  @trail.damp(:you, key, @pacer.place(now))
  [Cue { gesture: :damp(:you, key), time: now }]
}

fn Trial.show_partner(edit self, cue: Cue) {
  proved require not @is_finished

  pulse = @pacer.nearest_pulse(cue.time)
  match cue.gesture {
    :strike(player, key) => @trail.strike(Stroke { player, key, pulse, time: cue.time })
    :damp(player, key) => @trail.damp(player, key, F64(pulse))
    :gong | :click | :hush => {}
  }
}

// Marks the notes that you've missed by now, and the keys that you've left ringing.
fn Trial.catch_up(edit self, now: Time) {
  claim identical(self, Trial { ..old self, verdicts: @verdicts, trail: @trail })
  claim has_missed(old self, self, now)

  if not @is_finished {
    for pulse in 0..min(@pacer.nearest_pulse(now), @pacer.end()) {
      key = @key_to_play(pulse) else continue
      @verdicts[pulse] = :missed
      if @pacer.split.at(pulse).is_shared() {
        @trail.end_run()
      } else {
        @trail.miss(Gap { pulse, key })
      }
    }

    @trail.mark_left_ringing(min(now, @pacer.time_of(@pacer.end())))
  }

  @trail.fade(now, @pacer.place(now))
}

// For a stroke within the four rounds.
fn Trial.judge(edit self, stroke: Stroke) {
  proved require not @is_finished

  var verdict: Verdict? = none
  if @key_to_play(stroke.pulse) == stroke.key {
    verdict = timing_of(stroke.time - @pacer.time_of(stroke.pulse), @pacer.pace)
    @verdicts[stroke.pulse] = verdict
  } else {
    @wrong_keys += 1
  }

  is_second_key = @trail.your_stroke is some(latest) and stroke.time - latest.time < fumble_time
  @trail.strike(Stroke { ..stroke, verdict, is_stray: verdict is none, is_second_key })
}

fn timing_of(late_by: Int, pace: Pace) -> Verdict {
  if late_by.abs() <= pace / 4 { :on_time } else if late_by < 0 { :early } else { :late }
}
