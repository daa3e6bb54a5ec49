// You and your partner at the keys. Each method says what happens next, and returns its sounds.
import ./cues { Cue, Player, Time, lead }
import ./figure { Figure }
import ./follower { Beat, Follower, Heard, Pace }
import ./loops { is_allowed, is_round_of }
import ./parts { Part, Span, Split, Strokes, is_split_of }
import ./score {
  Sounding, gongs, is_in_figure, key_for, passage, soundings, stroke_on, written_pulse,
}
import ./splitter
import ./trail { Gap, Place, Stroke, Tally, Trail }
import ./tuning { Key }

pub type Duet {
  // The whole figure and its split, even in a loop. The follower has what you go round.
  pub readonly figure: Figure,
  pub readonly whole: Split?,
  pub readonly part: Part,
  // There's none for a figure that can't be split. The keys still sound, but nobody joins in.
  pub readonly follower: Follower?,
  pub readonly trail: Trail,
}
  claim (@whole is none) == (@follower is none)
  // Your partner plays from a split of this very figure, or a loop of that split, and waits for the
  // part that you took.
  claim if @follower is some(follower) and @whole is some(whole) {
    whole.figure == @figure
      and whole.looped is none
      and is_round_of(whole, follower.split)
      and (follower.part is none or follower.part == @part)
  }
  // The page flags a figure that has no follower, and that's only one that can't be split.
  claim if @follower is none {
    every pulses: List<Strokes> { not is_split_of(@figure, pulses) }
  }
  // Nothing that's played changes the figure, who has its notes, or the loop.
  claim every method { has_same_music(old self, self) }

spec fn has_same_music(before: Duet, after: Duet) -> Bool {
  identical(after.figure, before.figure)
    and identical(after.whole, before.whole)
    and after.part == before.part
    and identical(after.follower?.split, before.follower?.split)
}

pub fn Duet.new(figure: Figure, part: Part) -> Duet {
  claim result.figure == figure and result.part == part and result.looped() is none
  claim if result.follower is some(follower) { follower.part == part and follower.beat is none }

  whole = splitter.split(figure)
  Duet { figure, whole, part, follower: whole.map(split => Follower(split, part)), trail: Trail() }
}

// A new duet on just these pulses. It's none if you can't have that loop.
pub fn Duet.looping(self, span: Span) -> Duet? {
  claim (result is not none) == (@whole is some(whole) and is_allowed(whole, @part, span))
  claim if result is some(duet) {
    is_whole = span.first == 0 and span.last == @figure.pulses.size - 1
    identical(duet.figure, @figure)
      and identical(duet.whole, @whole)
      and duet.part == @part
      and duet.looped() == (if is_whole { none } else { some(span) })
      and is_at_top(duet)
  }

  round = try loops.cut(try @whole, @part, span)
  Duet { ..self, follower: Follower(round, @part), trail: Trail() }
}

// A new duet on the same pulses as this one.
pub fn Duet.afresh(self) -> Duet {
  claim has_same_music(self, result) and is_at_top(result)

  Duet { ..self, follower: @follower.map(it => Follower(it.split, @part)), trail: Trail() }
}

spec fn is_at_top(duet: Duet) -> Bool {
  duet.trail.tally == Tally {}
    and if duet.follower is some(follower) { follower.part == duet.part and follower.beat is none }
}

// What you go round, which is the loop if there's one. A flagged figure has none.
pub fn Duet.round(self) -> read Split? { (try @follower).split }

pub fn Duet.looped(self) -> Span? { (try @round()).looped }

// The notes that you go round. For a flagged figure, that's all of it.
pub fn Duet.round_figure(self) -> read Figure {
  if @follower is some(follower) { follower.split.figure } else { @figure }
}

pub fn Duet.part_of(self, player: Player) -> Part {
  if player == :you { @part } else { @part.other() }
}

// Whether there's anything for two to play.
pub fn Duet.has_parts(self) -> Bool { @follower is not none and not @figure.is_silent() }

// Has the page play your part as well as your partner's.
pub fn Duet.listen(edit self, pace: Pace, now: Time) {
  // Listening begins at the top of the figure, whichever part is yours.
  claim if old @follower is not none and @figure.pulses.any(chord => chord.size > 0) {
    @follower is some(follower)
      and follower.part is none
      and follower.pace == pace
      and follower.beat == Beat { pulse: -1, time: now }
  }

  if not @has_parts() { return }
  @follower = @follower.map(follower => Follower.for_listening(follower.split, pace, now))
}

pub fn Duet.is_listening(self) -> Bool { @follower is some(follower) and follower.part is none }

pub fn Duet.set_pace(edit self, pace: Pace) {
  // A new speed doesn't lose the place, or change who plays.
  claim if old @follower is some(was) {
    @follower is some(follower)
      and follower.pace == pace
      and follower.beat == was.beat
      and follower.part == was.part
      and identical(follower.split, was.split)
  }

  if edit @follower is some(follower) { follower.set_pace(pace) }
}

pub fn Duet.has_begun(self) -> Bool { @follower?.beat is not none }

pub fn Duet.place(self, now: Time) -> Place { @follower?.place(now) else 0.0 }

// It takes two strokes to tell.
pub fn Duet.pace(self) -> Pace? {
  follower = try @follower
  if follower.is_pace_set { follower.pace } else { none }
}

// How fast you played the latest round, in pulses a minute. It's none unless your clean run has
// gone right round the figure, to the stroke that the round began with.
pub fn Duet.clean_round_speed(self) -> Int? {
  split = try @round()
  in_a_round = split.pulses.count(strokes => strokes.key_of(@part) is not none)
  if @is_listening() or @trail.tally.run <= in_a_round { return none }

  times = @trail.notes.filter(note => note.stroke.player == :you).map(note => note.stroke.time)
  elapsed = (try times.last()) - (try times.get(times.size - 1 - in_a_round))
  (60_000 * split.size() + elapsed / 2) / elapsed
}

// The first pulse that's still to come.
pub fn Duet.next_pulse(self) -> Int { @reached() + 1 }

fn Duet.reached(self) -> Int { @follower?.reached() else -1 }

// The pulse of the stroke that you're to play next.
pub fn Duet.next_stroke(self) -> Int? { @follower?.next_stroke() }

// The key that you're to strike next.
pub fn Duet.next_key(self) -> Key? { @key_to_play(try @next_stroke()) }

// Your part's key on this pulse, even while you listen.
pub fn Duet.key_to_play(self, pulse: Int) -> Key? { @key_at(pulse, @part) }

// Whether nothing more will happen until you play.
pub fn Duet.is_still(self, now: Time) -> Bool {
  (@follower?.is_waiting(now) else true) and not @trail.notes.any(note => note.is_ringing())
}

// Plays the pulses that have fallen due.
pub fn Duet.advance(edit self, now: Time) -> List<Cue> {
  claim has_counted(old self, self, now, result) and is_caught_up(self, now)
  claim @trail.gaps == old @trail.gaps and @trail.tally.gaps == old @trail.tally.gaps

  var cues = List<Cue>()
  while @step(now) is some(beat) {
    invariant has_counted(old self, self, now, cues)

    cues += @play_pulse(beat)
  }

  @trail.age(now, @place(now))
  cues
}

// Your partner has stopped only at a stroke of yours, or at a pulse that isn't due yet.
spec fn is_caught_up(duet: Duet, now: Time) -> Bool {
  follower = duet.follower else return true
  beat = follower.beat else return true
  beat.time + follower.pace > now + lead
    or (follower.part is not none
      and key_for(follower.split, duet.part, :you, beat.pulse + 1) is not none)
}

// The cues sound every pulse that has been counted between these two states, just as it's written.
spec fn has_counted(before: Duet, after: Duet, now: Time, cues: [Cue]) -> Bool {
  if after.figure != before.figure or after.part != before.part { return false }
  was = before.follower else return after.follower is none and cues == []
  follower = after.follower else return false
  if not follower.is_as(was) { return false }
  from = was.beat else return follower.beat is none and cues == []
  to = follower.beat else return false
  if to == from { return cues == [] }

  // The first is one pace after the last that sounded, unless the page was held up for longer.
  due = from.time + was.pace
  first = if now - due > 100 { now } else { due }
  to.pulse > from.pulse
    and to.time == first + (to.pulse - from.pulse - 1) * was.pace
    and now - 100 <= to.time <= now + lead
    and soundings(cues) == passage(was.split, before.part, from.pulse, to.pulse, to.time, was.pace)
    and if was.part is not none {
      // Unless you're listening, none of those strokes is yours.
      every pulse in from.pulse + 1..=to.pulse {
        key_for(was.split, before.part, :you, pulse) is none
      }
    } else {
      true
    }
}

// Your partner first catches up, and then answers your stroke.
pub fn Duet.strike(edit self, key: Key, now: Time) -> List<Cue> {
  claim any caught_up: Duet, counted: List<Cue>, answered: List<Cue> {
    has_counted(old self, caught_up, now, counted)
      and is_caught_up(caught_up, now)
      and has_answered(caught_up, self, key, now, answered)
      and result == counted + answered
  }

  claim has_forgiven(old self, self, key, now)

  @advance(now) + @answer(key, now)
}

// Your key sounds at once, wherever it falls. On a pulse, your partner's stroke sounds with it, and
// so does any gong that you've reached or hurried past.
spec fn has_answered(before: Duet, after: Duet, key: Key, now: Time, cues: [Cue]) -> Bool {
  if after.figure != before.figure or after.part != before.part { return false }
  yours = [Sounding { gesture: :strike(:you, key), time: now }]
  was = before.follower else return after.follower is none and soundings(cues) == yours
  var follower = was
  heard = follower.hear(key, now)
  if not identical(after.follower, some(follower)) { return false }
  pulse = heard.pulse_taken() else return soundings(cues) == yours
  soundings(cues)
    == gongs(was.split.figure.pulses.size, was.beat?.pulse else pulse - 1, pulse, now)
      + yours
      + stroke_on(was.split, before.part, :partner, pulse, now)
}

// A key that takes no pulse, such as a correction, adds no gap and leaves you no clean run.
spec fn has_forgiven(before: Duet, after: Duet, key: Key, now: Time) -> Bool {
  if after.follower?.your_beat != before.follower?.your_beat { return true }
  filled = gap_filled(before, key, now)
  after.trail.gaps == before.trail.gaps.filter(gap => gap != filled)
    and after.trail.tally.gaps == before.trail.tally.gaps - (if filled is none { 0 } else { 1 })
    and after.trail.tally.run == 0
}

// The gap that a wrong key has just left, if this is the right key and it comes at once.
spec fn gap_filled(duet: Duet, key: Key, now: Time) -> Gap? {
  follower = try duet.follower
  slip = try follower.your_beat
  gap = Gap { pulse: slip.pulse, key }
  is_filled = follower.missed == key and now - slip.time < 45 and duet.trail.gaps.has(gap)
  if is_filled { gap } else { none }
}

fn Duet.answer(edit self, key: Key, now: Time) -> List<Cue> {
  claim has_answered(old self, self, key, now, result) and has_forgiven(old self, self, key, now)

  reached = @reached()
  stroke = Stroke { player: :you, key, pulse: reached, time: now }
  match @hear(key, now) {
    :on_pulse(pulse, is_second_key) =>
      @hurry(reached, pulse, now) + @land(key, Beat { pulse, time: now }, is_second_key)
    :false_start => @sound(Stroke { ..stroke, is_stray: true })
    :second_key => @sound(Stroke { ..stroke, is_stray: true, is_second_key: true })
    :correction => @sound(Stroke { ..stroke, mends_slip: true })
    :right_after_wrong(pulse) => {
      // At a fast pace, your partner may have gone on from that pulse already.
      @trail.fill(Gap { pulse, key })
      @sound(Stroke { ..stroke, pulse, mends_slip: true, is_second_key: true })
    }
  }
}

// Whatever you've hurried past between these two pulses is lost, except for the gong.
fn Duet.hurry(edit self, from: Int, to: Int, now: Time) -> List<Cue> {
  proved require from < to
  claim only_trail_differs(old self, self)
  claim soundings(result) == gongs(@round_figure().pulses.size, from, to, now)

  // Each of those notes is marked as a gap, and nothing else is.
  claim every pulse in from + 1..to {
    every key in old @chord_at(pulse) { Trail.miss(gap: Gap { pulse, key }) called }
  }

  claim before Trail.miss(_, gap) {
    from < gap.pulse < to and old @chord_at(gap.pulse).has(gap.key)
  }

  var cues = List<Cue>()
  for skipped in from + 1..to {
    invariant soundings(cues) == gongs(@round_figure().pulses.size, from, skipped - 1, now)

    for lost in @chord_at(skipped) { @trail.miss(Gap { pulse: skipped, key: lost }) }
    cues += @gong_at(skipped, now)
  }

  cues + @gong_at(to, now)
}

// The help, for the stroke that you've just made.
pub fn Duet.damp_for_you(edit self, now: Time) -> List<Cue> {
  claim only_trail_differs(old self, self) and soundings(result) == []

  latest = @trail.your_stroke else return []
  @trail.damp_all_but(:you, latest.key, @place(now), now)
}

pub fn Duet.damp(edit self, key: Key, now: Time) -> List<Cue> {
  claim result.last() == Cue { gesture: :damp(:you, key), time: now }
  claim has_counted(old self, self, now, result[..result.size - 1]) and is_caught_up(self, now)

  counted = @advance(now)
  @trail.damp(:you, key, @place(now))
  counted + [Cue { gesture: :damp(:you, key), time: now }]
}

fn Duet.step(edit self, now: Time) -> Beat? {
  if edit @follower is some(follower) { follower.step(now, lead) } else { none }
}

fn Duet.hear(edit self, key: Key, now: Time) -> Heard {
  if edit @follower is some(follower) { follower.hear(key, now) } else { :false_start }
}

// Your stroke on its pulse, along with your partner's.
fn Duet.land(edit self, key: Key, beat: Beat, is_second_key: Bool) -> List<Cue> {
  claim only_trail_differs(old self, self)
  claim if @follower is some(follower) {
    soundings(result)
      == [Sounding { gesture: :strike(:you, key), time: beat.time }]
        + stroke_on(follower.split, @part, :partner, beat.pulse, beat.time)
  }

  // A note of the figure is a gap exactly if neither of you struck it.
  claim if old @follower is some(follower) {
    every due: Key {
      (Trail.miss(gap: Gap { pulse: beat.pulse, key: due }) called)
        == (is_in_figure(follower.split, beat.pulse, due)
          and due != key
          and key_for(follower.split, old @part, :partner, beat.pulse) != due)
    }
  }

  is_stray = @key_to_play(beat.pulse) != key
  chord = @chord_at(beat.pulse)
  for at, due in chord {
    invariant every done in chord[..at] {
      done == key
        or @key_at(beat.pulse, @part.other()) == done
        or Trail.miss(gap: Gap { pulse: beat.pulse, key: done }) called
    }

    is_played = due == key or @key_at(beat.pulse, @part.other()) == due
    if not is_played { @trail.miss(Gap { pulse: beat.pulse, key: due }) }
  }

  @sound(Stroke { player: :you, key, pulse: beat.pulse, time: beat.time, is_stray, is_second_key })
    + @play_for(:partner, beat)
}

// A pulse that the page plays by itself.
fn Duet.play_pulse(edit self, beat: Beat) -> List<Cue> {
  claim only_trail_differs(old self, self)
  claim if @follower is some(follower)
      and (follower.part is none or key_for(follower.split, @part, :you, beat.pulse) is none) {
    soundings(result) == written_pulse(follower.split, @part, beat.pulse, beat.time)
  }

  var cues = @gong_at(beat.pulse, beat.time)
  if @is_listening() { cues += @play_for(:you, beat) }
  cues + @play_for(:partner, beat)
}

spec fn only_trail_differs(before: Duet, after: Duet) -> Bool {
  identical(after.figure, before.figure)
    and after.part == before.part
    and identical(after.follower, before.follower)
}

// Plays this player's stroke, if the pulse has one, and stops the key before it.
fn Duet.play_for(edit self, player: Player, beat: Beat) -> List<Cue> {
  claim only_trail_differs(old self, self)
  claim if @follower is some(follower) {
    soundings(result) == stroke_on(follower.split, @part, player, beat.pulse, beat.time)
  }

  key = @key_at(beat.pulse, @part_of(player)) else return []
  stroke = Stroke { player, key, pulse: beat.pulse, time: beat.time }
  @trail.damp_all_but(player, key, F64(beat.pulse), beat.time) + @sound(stroke)
}

fn Duet.sound(edit self, stroke: Stroke) -> List<Cue> {
  @trail.strike(stroke)
  [Cue { gesture: :strike(stroke.player, stroke.key), time: stroke.time }]
}

fn Duet.gong_at(self, pulse: Int, time: Time) -> List<Cue> {
  if pulse % @round_figure().size() == 0 { [Cue { gesture: :gong, time }] } else { [] }
}

fn Duet.chord_at(self, pulse: Int) -> List<Key> {
  @round_figure().pulses[pulse.floor_mod(@round_figure().size())]
}

fn Duet.key_at(self, pulse: Int, part: Part) -> Key? { (try @round()).at(pulse).key_of(part) }
