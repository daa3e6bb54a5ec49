// Your partner in a trial, who counts you in and plays four rounds by the clock alone. Nothing here
// ever hears your keys. Pulse 0 is the top of the figure, so the count-in's pulses are negative.
import ./cues { Cue, Time, lead }
import ./follower { Pace, longest_lag }
import ./parts { Part, Split }
import ./score { soundings, trial_passage, trial_pulse }
import ./trail { Place }
import ./tuning { Key }

pub const rounds = 4

pub const click_pulses: List<Int> = [-8, -6, -4, -2]

// The first click comes this many milliseconds after you ask for a trial.
const time_to_get_ready = 1000

pub type Pacer {
  pub readonly split: Split,
  // The part that's yours. Your partner has the other.
  pub readonly part: Part,
  pub readonly pace: Pace,
  // When pulse 0 is due.
  pub readonly top: Time,
  // The first pulse that hasn't been cued.
  pub readonly next_pulse: Int,
  // A pulse was too late to play, and nothing more will be.
  pub readonly is_held_up: Bool = false,
  latest_key: Key? = none,
}
  claim -8 <= @next_pulse <= 4 * @split.pulses.size + 1

pub fn Pacer.new(take split: Split, part: Part, pace: Pace, now: Time) -> Pacer {
  claim identical(result.split, split) and result.part == part and result.pace == pace
  claim result.next_pulse == -8 and result.top - 8 * pace == now + 1000 and not result.is_held_up

  first = click_pulses[0]
  Pacer { split, part, pace, top: now + time_to_get_ready - first * pace, next_pulse: first }
}

// The pulse of the closing gong, where a fifth round would begin.
pub fn Pacer.end(self) -> Int { rounds * @split.size() }

pub fn Pacer.time_of(self, pulse: Int) -> Time { @top + pulse * @pace }

pub fn Pacer.place(self, now: Time) -> Place { F64(now - @top) / F64(@pace) }

// Just halfway between two pulses, this is the later.
pub fn Pacer.nearest_pulse(self, time: Time) -> Int {
  claim -@pace <= 2 * (time - @top - result * @pace) < @pace

  (2 * (time - @top) + @pace).floor_div(2 * @pace)
}

// Plays the pulses that have fallen due.
pub fn Pacer.advance(edit self, now: Time) -> List<Cue> {
  claim has_paced(old self, self, result)

  // It gives up just when a pulse is over 100 ms late, and then for good.
  claim @is_held_up == (old @is_held_up or is_due(old self, now - 101))
  claim if @is_held_up { result == [] } else { not is_due(self, now + 30) }
  claim @next_pulse == old @next_pulse or @top + (@next_pulse - 1) * @pace <= now + 30

  if @next_pulse <= @end() and @time_of(@next_pulse) < now - longest_lag { @is_held_up = true }
  if @is_held_up { return [] }

  var cues = List<Cue>()
  while @next_pulse <= @end() and @time_of(@next_pulse) <= now + lead {
    invariant has_paced(old self, self, cues) and not @is_held_up
    invariant @next_pulse == old @next_pulse or @top + (@next_pulse - 1) * @pace <= now + 30

    cues += @play_pulse(@next_pulse)
    @next_pulse += 1
  }

  cues
}

// Whether there's a pulse still to be cued by this time.
spec fn is_due(pacer: Pacer, time: Int) -> Bool {
  pacer.next_pulse <= 4 * pacer.split.pulses.size
    and pacer.top + pacer.next_pulse * pacer.pace <= time
}

// It's the same part of the same figure, at the same times.
pub spec fn Pacer.is_as(self, earlier: Pacer) -> Bool {
  identical(@split, earlier.split)
    and @part == earlier.part
    and @pace == earlier.pace
    and @top == earlier.top
}

// The cues sound each pulse between these two states once, as it's written and at its own time.
spec fn has_paced(before: Pacer, after: Pacer, cues: [Cue]) -> Bool {
  (from, to) = (before.next_pulse, after.next_pulse)
  after.is_as(before)
    and from <= to
    and soundings(cues)
      == trial_passage(before.split, before.part, from, to, before.top, before.pace)
}

fn Pacer.play_pulse(edit self, pulse: Int) -> List<Cue> {
  proved require -8 <= pulse <= 4 * @split.pulses.size
  claim identical(self, Pacer { ..old self, latest_key: @latest_key })
  claim soundings(result) == trial_pulse(@split, @part, pulse, @top + pulse * @pace)

  time = @time_of(pulse)
  var cues = List<Cue>()
  if click_pulses.has(pulse) { cues.push(Cue { gesture: :click, time }) }
  if pulse >= 0 and pulse % @split.size() == 0 { cues.push(Cue { gesture: :gong, time }) }
  if 0 <= pulse < @end() and @split.at(pulse).key_of(@part.other()) is some(key) {
    if @latest_key is some(before) and before != key {
      cues.push(Cue { gesture: :damp(:partner, before), time })
    }

    cues.push(Cue { gesture: :strike(:partner, key), time })
    @latest_key = key
  }

  cues
}
