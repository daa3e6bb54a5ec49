// Keeps your partner's place in the figure. Your strokes set the pace. Your partner counts the
// pulses between them at that pace, and waits wherever the next stroke is yours.
import ./cues { Time }
import ./parts { Part, Split }
import ./trail { Place }
import ./tuning { Key }

// The length of a pulse, in milliseconds.
pub type Pace = Int where quickest_pace <= it <= slowest_pace

pub const quickest_pace = 60
pub const slowest_pace = 1500
const opening_pace: Pace = 500

// A stroke that's this late comes after a break, and says nothing about your pace.
const break_time = 3000

// Two keys that are struck within this time are one clumsy stroke.
const fumble_time = 45

// If the page has been held up for longer than this, your partner goes on without catching up.
const longest_lag = 100

pub data Beat { pulse: Int, time: Time }

pub type Follower {
  pub readonly split: Split,
  // The part that's yours. You have none while you're just listening.
  pub readonly part: Part?,
  pub readonly pace: Pace = opening_pace,
  // The latest pulse that has sounded. There's none until you begin.
  pub readonly beat: Beat? = none,
  your_beat: Beat? = none,
  pub readonly is_pace_set: Bool = false,
}

pub fn Follower.new(take split: Split, part: Part) -> Follower { Follower { split, part } }

// Starts a pulse before the top of the figure, and waits for nobody.
pub fn Follower.for_listening(take split: Split, pace: Pace, now: Time) -> Follower {
  Follower { split, part: none, pace, beat: Beat { pulse: -1, time: now }, is_pace_set: true }
}

pub fn Follower.set_pace(edit self, pace: Pace) { @pace = pace }

pub fn Follower.your_key(self, pulse: Int) -> Key? { @split.at(pulse).key_of(try @part) }

// The pulse of the stroke that you're to play next. It's none if your part is all rests.
pub fn Follower.next_stroke(self) -> Int? { @stroke_after(@beat?.pulse else -1) }

fn Follower.stroke_after(self, pulse: Int) -> Int? {
  for later in pulse + 1..=pulse + @split.size() {
    if @your_key(later) is not none { return later }
  }

  none
}

pub fn Follower.place(self, now: Time) -> Place {
  beat = @beat else return F64(@next_stroke() else 0)
  F64(beat.pulse) + min(F64(now - beat.time) / F64(@pace), 1.0)
}

pub fn Follower.is_waiting(self, now: Time) -> Bool {
  beat = @beat else return true
  @your_key(beat.pulse + 1) is not none and now >= beat.time + @pace
}

// Moves on to the next pulse, if it's due within `lead` of now and you have no stroke on it.
pub fn Follower.step(edit self, now: Time, lead: Int) -> Beat? {
  // Your partner takes the pulses one by one, and never goes past a stroke of yours.
  claim if result is some(next) { old @beat is some(before) and next.pulse == before.pulse + 1 }
  claim if result is some(next) and @part is some(part) {
    @split.at(next.pulse).key_of(part) is none
  }

  claim @beat == if result is none { old @beat } else { result }

  beat = try @beat
  due = beat.time + @pace
  if @your_key(beat.pulse + 1) is not none or due > now + lead { return none }
  @beat = Beat { pulse: beat.pulse + 1, time: if due < now - longest_lag { now } else { due } }
  @beat
}

// Returns the pulse that your stroke falls on. Once you've begun, a wrong key takes its pulse just
// as the right one would, so a slip doesn't stop the music.
pub fn Follower.hear(edit self, key: Key, now: Time) -> Int? {
  pulse = try @pulse_for(key, now)
  stroke = Beat { pulse, time: now }
  if @your_beat is some(previous) { @follow(previous, stroke) }
  @beat = stroke
  @your_beat = stroke
  pulse
}

fn Follower.pulse_for(self, key: Key, now: Time) -> Int? {
  next = try @next_stroke()
  previous = @your_beat else return if @your_key(next) == key { next } else { none }
  if now - previous.time < fumble_time { return none }
  if @your_key(next) == key { return next }

  // If you drop a note and carry on in time, your partner finds you at the one after.
  after = try @stroke_after(next)
  is_in_time = @lateness(previous, Beat { pulse: after, time: now }).abs() <= @pace / 2
  if @your_key(after) == key and is_in_time { after } else { next }
}

fn Follower.lateness(self, previous: Beat, stroke: Beat) -> Int {
  stroke.time - previous.time - (stroke.pulse - previous.pulse) * @pace
}

fn Follower.follow(edit self, previous: Beat, stroke: Beat) {
  if @lateness(previous, stroke) > break_time { return }
  measured = (stroke.time - previous.time) / (stroke.pulse - previous.pulse)
  yours = measured.clamp(quickest_pace, slowest_pace)
  @pace = if @is_pace_set { toward(@pace, yours) } else { yours }
  @is_pace_set = true
}

// Goes half of the way to your pace, but slows by no more than a quarter for one hesitation.
fn toward(pace: Pace, yours: Pace) -> Pace {
  claim min(pace, yours) <= result <= max(pace, yours)
  claim pace == yours or (result - yours).abs() < (pace - yours).abs()

  if yours < pace { (pace + yours) / 2 } else { min((pace + yours + 1) / 2, pace + pace / 4) }
}

pub fn pulses_a_minute(pace: Pace) -> Int { (60_000 + pace / 2) / pace }
