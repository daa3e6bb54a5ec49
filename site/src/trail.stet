// What has been played: each note, how long it rang, and the gaps where a note was missed.
import ./cues { Cue, Player, Time }
import ./score { soundings }
import ./tuning { Key }

// A key that nobody stops has died away after this many milliseconds.
pub const ring_time = 4000

// After striking a new key, you have this long to stop the one before, or until you strike again.
pub const time_to_damp = 700

// This is more than the page shows.
const most_kept = 80

// A place in the figure, in pulses. It's between two pulses for most of the time.
pub type Place = F64

// What became of one of your notes in a trial.
pub table Verdict | label: Str {
  on_time         | "on time"
  early           | "early"
  late            | "late"
  missed          | "missed"
}

pub data Stroke {
  player: Player,
  key: Key,
  pulse: Int,
  time: Time,
  is_stray: Bool = false,
  // It's the key that a wrong one stood in for. That isn't stray, but it doesn't begin a run.
  mends_slip: Bool = false,
  // It came at once with your key before it, so they're one stroke for damping.
  is_second_key: Bool = false,
  // In a trial, a stroke that plays its note is on time, early or late.
  verdict: Verdict? = none,
}

pub data Note {
  id: Int,
  stroke: Stroke,
  // This player's stroke that the note has to make way for. It's the first on another key.
  followed_by: Stroke? = none,
  stopped_at: Place? = none,
  is_left_ringing: Bool = false,
  // It was struck outside a trial's four rounds, and makes way for nothing.
  is_outside: Bool = false,
}

pub fn Note.is_ringing(self) -> Bool { @stopped_at is none }

pub data Gap { pulse: Int, key: Key }

// `run` is your clean run. It counts your strokes since the last gap, wrong key, correction or key
// that was left ringing. In a trial, missing a shared note ends it too, though that's no gap.
pub data Tally { run: Int = 0, gaps: Int = 0, left_ringing: Int = 0 }

pub type Trail {
  pub readonly notes: List<Note> = [],
  pub readonly gaps: List<Gap> = [],
  pub readonly tally: Tally = Tally {},
  // Your latest stroke. If that was several keys at once, this has the one that may ring on.
  pub readonly your_stroke: Stroke? = none,
  next_id: Int = 0,
}

pub fn Trail.new() -> Trail { Trail {} }

pub fn Trail.ringing(self, player: Player) -> List<Note> {
  @notes.filter(note => note.is_ringing() and note.stroke.player == player)
}

pub fn Trail.strike(edit self, stroke: Stroke) {
  whole = @whole_stroke(stroke)
  for edit note in @notes {
    if not note.is_ringing() or note.stroke.player != stroke.player { continue }
    if note.followed_by is not none and not stroke.is_second_key {
      leave_ringing(edit note, edit @tally)
    }

    if note.stroke.key == stroke.key {
      note.stopped_at = F64(stroke.pulse)
    } else if note.followed_by is none and note.stroke.key != whole.key and not note.is_outside {
      note.followed_by = whole
    }
  }

  if stroke.player == :you {
    @your_stroke = whole
    @tally.run = if stroke.is_stray or stroke.mends_slip { 0 } else { @tally.run + 1 }
  }

  followed_by = if stroke.key == whole.key { none } else { some(whole) }
  @keep(Note { id: @next_id, stroke, followed_by })
}

// This rings as any other stroke does, but it has no effect on the tally, now or later.
pub fn Trail.strike_outside(edit self, stroke: Stroke) {
  for edit note in @notes {
    if note.is_outside and note.is_ringing() and note.stroke.key == stroke.key {
      note.stopped_at = F64(stroke.pulse)
    }
  }

  @keep(Note { id: @next_id, stroke, is_outside: true })
}

fn Trail.keep(edit self, latest: Note) {
  @notes.push(latest)
  @next_id += 1
  if @notes.size > most_kept and @notes.find_where(note => not note.is_ringing()) is some(oldest) {
    _ = @notes.remove(oldest)
  }
}

// Keys at once count as one stroke, at the time of the first. Its key is the right one, or else the
// last.
fn Trail.whole_stroke(self, stroke: Stroke) -> Stroke {
  if not stroke.is_second_key { return stroke }
  earlier = @your_stroke else panic("a second key follows a first")
  if stroke.is_stray and not earlier.is_stray { return earlier }
  Stroke { ..stroke, time: earlier.time }
}

pub fn Trail.damp(edit self, player: Player, key: Key, place: Place) {
  for edit note in @notes {
    if note.is_ringing() and note.stroke.player == player and note.stroke.key == key {
      note.stopped_at = place
    }
  }
}

// Stops each of this player's keys but the one that may ring on, as their other hand would. That's
// how your partner damps, and it's all that the help does for you.
pub fn Trail.damp_all_but(
  edit self,
  player: Player,
  rings_on: Key,
  place: Place,
  time: Time,
) -> List<Cue> {
  claim soundings(result) == [] and @tally == old @tally and @gaps == old @gaps
  claim every cue in result { cue.gesture is :damp(damper, _) and damper == player }

  var cues = List<Cue>()
  for note in @ringing(player) {
    // At a trial's end, two notes can ring on one key, and they need just one stop.
    cue = Cue { gesture: :damp(player, note.stroke.key), time }
    if note.stroke.key == rings_on or cues.has(cue) { continue }
    @damp(player, note.stroke.key, place)
    cues.push(cue)
  }

  cues
}

pub fn Trail.miss(edit self, gap: Gap) {
  claim @gaps.last() == gap and @tally == Tally { ..old @tally, run: 0, gaps: old @tally.gaps + 1 }

  @gaps.push(gap)
  if @gaps.size > most_kept { _ = @gaps.remove(0) }
  @tally.gaps += 1
  @tally.run = 0
}

pub fn Trail.end_run(edit self) { @tally.run = 0 }

// The note was played after all. It wasn't a gap if your partner had it too.
pub fn Trail.fill(edit self, gap: Gap) {
  if @gaps.has(gap) { @tally.gaps -= 1 }
  @gaps.retain(other => other != gap)
}

// Lets old notes die away, and marks those that should have been stopped by now.
pub fn Trail.age(edit self, now: Time, place: Place) {
  @mark_left_ringing(now)
  @fade(now, place)
}

pub fn Trail.mark_left_ringing(edit self, now: Time) {
  for edit note in @notes {
    if not note.is_ringing() { continue }
    faded = note.stroke.time + ring_time
    if note.followed_by is some(next) and next.time + time_to_damp < min(now, faded) {
      leave_ringing(edit note, edit @tally)
    }
  }
}

pub fn Trail.fade(edit self, now: Time, place: Place) {
  for edit note in @notes {
    if note.is_ringing() and now >= note.stroke.time + ring_time { note.stopped_at = place }
  }
}

fn leave_ringing(edit note: Note, edit tally: Tally) {
  if note.is_left_ringing { return }
  note.is_left_ringing = true
  tally.left_ringing += 1
  tally.run = 0
}
