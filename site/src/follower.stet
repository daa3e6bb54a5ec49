// Keeps your partner's place in the figure. Your strokes set the pace. Your partner counts the
// pulses between them at that pace, and waits wherever the next stroke is yours.
import ./cues { Time }
import ./parts { Part, Split }
import ./trail { Place }
import ./tuning { Key }

// The length of a pulse, in milliseconds.
pub type Pace = Int where quickest_pace <= it <= slowest_pace

pub const quickest_pace = 60
pub const slowest_pace = 1500
const opening_pace: Pace = 500

// A stroke that's this late, and too late for even the slowest pace, comes after a break. It says
// nothing about your pace.
const break_time = 3000

// Two keys that are struck within this time are one clumsy stroke.
pub const fumble_time = 45

// If the page has been held up for longer than this, your partner goes on without catching up.
pub const longest_lag = 100

pub data Beat { pulse: Int, time: Time }

// What a key of yours is taken for.
pub type Heard =
  // It falls on this pulse, whether it's the right key or not. It may still come at once with a key
  // that took none.
  | on_pulse(pulse: Int, is_second_key: Bool)
  // You haven't begun, and this key doesn't begin.
  | false_start
  // It came at once with your key before it, and puts nothing right.
  | second_key
  // It's the key that a wrong one stood in for.
  | correction
  // It's that key too, but so soon after the wrong one that it plays the note on this pulse.
  | right_after_wrong(pulse: Int)

// The pulse that the key takes. Only such a key moves the music on.
pub spec fn Heard.pulse_taken(self) -> Int? {
  if self is :on_pulse(pulse, _) { pulse } else { none }
}

pub type Follower {
  pub readonly split: Split,
  // The part that's yours. You have none while you're just listening.
  pub readonly part: Part?,
  pub readonly pace: Pace = opening_pace,
  // The latest pulse that has sounded. There's none until you begin.
  pub readonly beat: Beat? = none,
  pub readonly is_pace_set: Bool = false,
  // Your latest stroke that fell on a pulse.
  pub readonly your_beat: Beat? = none,
  // The key that was due on that pulse, if a wrong one took it and you haven't struck it since.
  pub readonly missed: Key? = none,
  // When your latest stroke began, whether or not it fell on a pulse.
  pub readonly struck_at: Time? = none,
}
  // Your partner is never behind your latest stroke, and doesn't begin without you.
  claim if @your_beat is some(yours) { @beat is some(beat) and yours.pulse <= beat.pulse }
  claim if @part is not none and @your_beat is none { @beat is none }
  // A slip that can still be put right is your latest stroke, and it missed your part's key there.
  claim if @missed is not none {
    @your_beat is some(slip)
      and @struck_at == slip.time
      and @part is some(part)
      and @missed == @split.at(slip.pulse).key_of(part)
  }

pub fn Follower.new(take split: Split, part: Part) -> Follower { Follower { split, part } }

// Starts a pulse before the top of the figure, and waits for nobody.
pub fn Follower.for_listening(take split: Split, pace: Pace, now: Time) -> Follower {
  Follower { split, part: none, pace, beat: Beat { pulse: -1, time: now }, is_pace_set: true }
}

// Nothing has changed but, perhaps, the latest pulse.
pub spec fn Follower.is_as(self, earlier: Follower) -> Bool {
  identical(@split, earlier.split)
    and @part == earlier.part
    and @pace == earlier.pace
    and @your_beat == earlier.your_beat
    and @is_pace_set == earlier.is_pace_set
    and @missed == earlier.missed
    and @struck_at == earlier.struck_at
}

pub fn Follower.set_pace(edit self, pace: Pace) { @pace = pace }

pub fn Follower.your_key(self, pulse: Int) -> Key? {
  claim result == if @part is some(part) { @split.at(pulse).key_of(part) } else { none }

  @split.at(pulse).key_of(try @part)
}

// The pulse of the stroke that you're to play next. It's none if your part is all rests.
pub fn Follower.next_stroke(self) -> Int? { @stroke_after(@beat?.pulse else -1) }

// The pulse that the music has reached. Until you begin, that's the one before your first stroke.
pub fn Follower.reached(self) -> Int { @beat?.pulse else (@next_stroke() else 0) - 1 }

// The part strikes on `pulse`, and on none between `after` and that.
spec fn is_next_stroke(split: Split, part: Part?, after: Int, pulse: Int) -> Bool {
  part is some(yours)
    and after < pulse
    and split.at(pulse).key_of(yours) is not none
    and every between in after + 1..pulse { split.at(between).key_of(yours) is none }
}

fn Follower.stroke_after(self, pulse: Int) -> Int? {
  claim if result is some(next) { is_next_stroke(@split, @part, pulse, next) }
  claim if result is none and @part is some(part) {
    every strokes in @split.pulses { strokes.key_of(part) is none }
  }

  for later in pulse + 1..=pulse + @split.size() {
    if @your_key(later) is not none { return later }
  }

  // Every pulse of the figure comes up once in that round.
  prove every at in 0..@split.pulses.size {
    if @part is some(part) { @split.pulses[at].key_of(part) is none }
  } by {
    spec later = pulse + 1 + (at - pulse - 1).floor_mod(@split.pulses.size)
    prove later.floor_mod(@split.pulses.size) == at
    prove @your_key(later) is none
  }

  none
}

pub fn Follower.place(self, now: Time) -> Place {
  beat = @beat else return F64(@next_stroke() else 0)
  F64(beat.pulse) + min(F64(now - beat.time) / F64(@pace), 1.0)
}

pub fn Follower.is_waiting(self, now: Time) -> Bool {
  beat = @beat else return true
  @your_key(beat.pulse + 1) is not none and now >= beat.time + @pace
}

// Moves on to the next pulse, if it's due within `lead` of now and you have no stroke on it.
pub fn Follower.step(edit self, now: Time, lead: Int) -> Beat? {
  // Your partner takes the pulses one by one, and never goes past a stroke of yours.
  claim if result is some(next) { old @beat is some(before) and next.pulse == before.pulse + 1 }
  claim if result is some(next) and @part is some(part) {
    @split.at(next.pulse).key_of(part) is none
  }

  claim identical(self, Follower {
    ..old self,
    beat: if result is none { old @beat } else { result },
  })

  // A pulse sounds one pace after the one before, unless the page was held up. It's never left out.
  claim if old @beat is some(before) {
    due = before.time + @pace
    is_yours = @part is some(part) and @split.at(before.pulse + 1).key_of(part) is not none
    (result is none) == (is_yours or due > now + lead)
      and if result is some(next) {
        next.time == if now - due > 100 { now } else { due }
      }
  }

  beat = try @beat
  due = beat.time + @pace
  if @your_key(beat.pulse + 1) is not none or due > now + lead { return none }
  @beat = Beat { pulse: beat.pulse + 1, time: if due < now - longest_lag { now } else { due } }
  @beat
}

// Says what your key is taken for. Once you've begun, a wrong key takes its pulse just as the right
// one would, so a slip doesn't stop the music. Its correction takes none.
pub fn Follower.hear(edit self, key: Key, now: Time) -> Heard {
  spec taken = result.pulse_taken()
  spec reached = old @beat?.pulse else -1
  spec is_at_once = old @struck_at is some(time) and now - time < 45
  claim @split == old @split and @part == old @part
  claim if taken is some(pulse) {
    @beat == Beat { pulse, time: now } and @your_beat == @beat
  } else {
    identical(self, Follower { ..old self, missed: @missed, struck_at: @struck_at })
  }

  // A slip can be put right just once, and only until you take another pulse.
  claim @missed == match taken {
    some(pulse) => if @your_key(pulse) == key { none } else { @your_key(pulse) }
    none => if old @missed == key { none } else { old @missed }
  }

  // A stroke of several keys is timed from the one that took its pulse, or else from its first.
  claim @struck_at == if taken is none and is_at_once { old @struck_at } else { some(now) }

  // A stroke never takes the music back, or falls on one of your rests.
  claim if taken is some(pulse) {
    pulse > reached and @part is some(part) and @split.at(pulse).key_of(part) is not none
  }

  // Only the right key begins, and two keys at once are one stroke. Otherwise it falls on your next
  // stroke, unless you've dropped that one and carried on in time, or it's part of a correction.
  claim match (old @stroke_after(reached), old @your_beat) {
    (none, _) => taken is none
    (some(next), none) => taken == if @your_key(next) == key { some(next) } else { none }
    (some(_), some(previous)) if now - previous.time < 45 => taken is none
    (some(next), some(previous)) => old @stroke_after(next) is some(after) and {
      due = previous.time + (after - previous.pulse) * old @pace
      carries_on = @your_key(after) == key and 2 * (now - due).abs() <= old @pace
      is_early = 2 * (now - previous.time) < (next - previous.pulse) * old @pace
      corrects = (old @missed == key or is_at_once) and (@your_key(next) != key or is_early)
      if carries_on and @your_key(next) != key {
        taken == after
      } else if corrects {
        taken is none
      } else {
        taken == next
      }
    }
  }

  // Only the key that you missed puts a slip right, and only keys at once are one stroke.
  claim match result {
    :on_pulse(_, is_second_key) => is_second_key == is_at_once
    :false_start => old @missed != key and not is_at_once
    :second_key => old @missed != key and is_at_once
    :correction => old @missed == key and not is_at_once
    :right_after_wrong(pulse) => old @missed == key and is_at_once and @your_beat?.pulse == pulse
  }

  // Your first two strokes set the pace, later ones pull it toward yours, and a break leaves it.
  claim if taken is some(pulse) and old @your_beat is some(previous) {
    pulses = pulse - previous.pulse
    measured = (now - previous.time) / pulses
    yours = min(max(measured, 60), 1500)
    if now - previous.time > pulses * old @pace + 3000 and measured > 1500 {
      @pace == old @pace and @is_pace_set == old @is_pace_set
    } else if old @is_pace_set {
      @is_pace_set and is_toward(old @pace, yours, @pace)
    } else {
      @is_pace_set and @pace == yours
    }
  } else {
    @pace == old @pace and @is_pace_set == old @is_pace_set
  }

  // Your partner never ignores a pace that it could keep, however long your rests are.
  claim if taken is some(pulse) and old @your_beat is some(previous) {
    yours = (now - previous.time) / (pulse - previous.pulse)
    if 60 <= yours <= 1500 { @is_pace_set and is_toward(old @pace, yours, @pace) }
  }

  is_second_key = @is_second_key(now)
  pulse = @pulse_for(key, now) else {
    if not is_second_key { @struck_at = now }
    if @missed == key and @your_beat is some(slip) {
      @missed = none
      return if is_second_key { :right_after_wrong(slip.pulse) } else { :correction }
    }

    return if is_second_key { :second_key } else { :false_start }
  }

  right = @your_key(pulse)
  stroke = Beat { pulse, time: now }
  if @your_beat is some(previous) { @follow(previous, stroke) }
  @beat = stroke
  @your_beat = stroke
  @missed = if right == key { none } else { right }
  @struck_at = now
  :on_pulse(pulse, is_second_key)
}

// Whether a key that's struck now is one with your latest stroke.
fn Follower.is_second_key(self, now: Time) -> Bool {
  @struck_at is some(time) and now - time < fumble_time
}

fn Follower.pulse_for(self, key: Key, now: Time) -> Int? {
  next = try @next_stroke()
  previous = @your_beat else return if @your_key(next) == key { next } else { none }
  if now - previous.time < fumble_time { return none }

  // The key that you missed is a correction, along with any other that comes at once with it.
  may_correct = @missed == key or @is_second_key(now)
  if @your_key(next) == key {
    is_before_halfway = 2 * (now - previous.time) < (next - previous.pulse) * @pace
    return if may_correct and is_before_halfway { none } else { next }
  }

  // If you drop a note and carry on in time, your partner finds you at the one after.
  after = try @stroke_after(next)
  is_in_time = @lateness(previous, Beat { pulse: after, time: now }).abs() <= @pace / 2
  if @your_key(after) == key and is_in_time { after } else if may_correct { none } else { next }
}

fn Follower.lateness(self, previous: Beat, stroke: Beat) -> Int {
  stroke.time - previous.time - (stroke.pulse - previous.pulse) * @pace
}

fn Follower.follow(edit self, previous: Beat, stroke: Beat) {
  measured = (stroke.time - previous.time) / (stroke.pulse - previous.pulse)
  if @lateness(previous, stroke) > break_time and measured > slowest_pace { return }
  yours = measured.clamp(quickest_pace, slowest_pace)
  @pace = if @is_pace_set { toward(@pace, yours) } else { yours }
  @is_pace_set = true
}

// The pace has moved toward yours, if it wasn't yours already, and not beyond.
spec fn is_toward(from: Int, yours: Int, to: Int) -> Bool {
  min(from, yours) <= to <= max(from, yours) and (to != from or from == yours)
}

// Goes half of the way to your pace, but slows by no more than a quarter for one hesitation.
fn toward(pace: Pace, yours: Pace) -> Pace {
  claim min(pace, yours) <= result <= max(pace, yours)
  claim pace == yours or (result - yours).abs() < (pace - yours).abs()

  if yours < pace { (pace + yours) / 2 } else { min((pace + yours + 1) / 2, pace + pace / 4) }
}
