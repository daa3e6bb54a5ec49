import ./cues { Cue }
import ./follower { Pace }
import ./library { Preset }
import ./loops
import ./parts { Part, Span }
import ./samples { Playable, Pulse, split_of }
import ./touches { Touch, damped, due_in, hit, play_out, stop, trial_of }
import ./tuning { Key }

fn report_after(take trial: Trial, touches: [Touch]) -> Report {
  _ = play_out(edit trial, touches)
  report_of(trial) else panic("it isn't finished")
}

fn totals(report: Report) -> List<Int> { Verdict.all.map(verdict => report.count(verdict)) }

// The low part of the first figure at 120, with each stroke this late.
fn stones_late_by(lateness: fn(Int) -> Int) -> Report {
  trial = trial_of(:stones, :low, 500)
  report_after(
    trial,
    damped(due_in(trial).map(due => hit(due.number, due.time + lateness(due.time)))),
  )
}

test "there's no report before the closing gong" {
  expect report_of(trial_of(:stones, :low, 500)) is none
}

test "three quarters on time is just a pass" {
  report = stones_late_by(time => if time % 4000 == 0 { 200 } else { 0 })
  expect totals(report) == [12, 0, 4, 0] and report.is_pass() and report.weakest()?.pulse == 6
  worse =
    stones_late_by(time => if time % 4000 == 0 { 200 } else if time == 6000 { -200 } else { 0 })
  expect totals(worse) == [11, 1, 4, 0] and worse.faults() == [:too_few_on_time]
}

test "the weakest pulse is the first with the fewest on time, and there's none if all were" {
  expect stones_late_by(_ => 125).weakest() is none
  report =
    stones_late_by(time => if [5000, 6000, 8000, 10_000, 12_000].has(time) { 126 } else { 0 })
  expect report.lines.map(line => line.count(:on_time)) == [3, 2, 4, 2]
  expect report.weakest()?.pulse == 2
}

test "a report gives every reason for not passing" {
  report = report_after(trial_of(:stones, :low, 500), [hit(1, 5000), hit(5, 6000)])
  expect report.faults() == [:missed_notes, :wrong_keys, :left_ringing, :too_few_on_time]
}

test "any part of any preset can be passed, at the slowest pace and the quickest" {
  trial = trial_of(Preset.all[each(0..6)], each(Part.low, Part.high), each(500, 80))
  report = report_after(trial, damped(due_in(trial)))
  expect totals(report) == [due_in(trial).size, 0, 0, 0] and report.is_pass()
}

// A touch that's so many quarters of a pulse, and a millisecond or so, from one of your notes.
data Try { note: u8, quarters: Quarters, nudge: Nudge, other_key: Key?, is_stop: Bool }
type Quarters = Int where -6 <= it <= 6
type Nudge = Int where -1 <= it <= 1
type Frame = Int where 30 <= it <= 130

fn touches_for(trial: Trial, tries: [Try]) -> List<Touch> {
  notes = due_in(trial)
  touches = tries.map(it => {
    // Half of them are in the first or last few notes, where they meet each other and the ends.
    due = notes[
      (if it.note % 2 == 0 { Int(it.note) / 2 } else { Int(it.note) % 5 - 3 }).floor_mod(notes.size)
    ]
    (key, time) =
      (it.other_key else due.number, due.time + it.quarters * trial.pacer.pace / 4 + it.nudge)
    if it.is_stop { stop(key, time) } else { hit(key, time) }
  })

  touches.sorted_by(touch => touch.time)
}

fn is_inside(trial: Trial, time: Int) -> Bool {
  pace = trial.pacer.pace
  15 * pace <= 2 * (time - 1000) < (15 + 8 * trial.pacer.split.size()) * pace
}

test "a report agrees with looking through all of your strokes for each note" (
  preset: Playable,
  part: Part,
  pace: Pace,
  is_helped: Bool,
  tries: List<Try>,
  ends: (Pulse, Pulse),
) {
  set_time_limit(2m)

  // It's a trial of the whole figure, unless those ends make a loop that you can have.
  whole = split_of(preset.notation)
  looped = loops.cut(whole, part, Span { first: ends.0, last: ends.1 })
  (top, size): (Int, Int) = if looped is none {
    (0, whole.size())
  } else {
    (ends.0, ends.1 - ends.0 + 1)
  }

  var trial = Trial(looped else whole, part, pace, is_helped, 0)
  touches = touches_for(trial, tries)
  strokes = touches.filter(touch => touch.hand == :strikes and is_inside(trial, touch.time))
  var expected = Map<Int, List<Verdict>>(), played = 0, gaps = 0
  for due in due_in(trial) {
    pulse = top + ((due.time - 1000) / pace - 8) % size
    first = strokes.first_where(
      it => it.number == due.number and -pace <= 2 * (it.time - due.time) < pace
    )
    expected.get_or_insert(pulse, []).push(match first {
      none => :missed
      some(it) if 4 * (due.time - it.time) > pace => :early
      some(it) if 4 * (it.time - due.time) > pace => :late
      else => :on_time
    })

    if first is not none { played += 1 }
    if first is none and whole.at(pulse).key_of(part.other()) != due.number { gaps += 1 }
  }

  _ = play_out(edit trial, touches)
  report = report_of(trial) else panic("it isn't finished")
  expect report.lines == expected.map((pulse, verdicts) => Line { pulse, verdicts })
  expect report.wrong_keys == strokes.size - played and trial.trail.tally.gaps == gaps
  if is_helped { expect report.left_ringing == 0 }
}

fn not_yours(cues: [Cue]) -> List<Cue> { cues.filter(cue => cue.gesture.player() != :you) }

test "neither your partner's part nor the report depends on frames, or on keys outside the rounds" (
  preset: Playable,
  part: Part,
  pace: Pace,
  is_helped: Bool,
  tries: List<Try>,
  frame: Frame,
) {
  set_time_limit(2m)
  fresh = trial_of(preset, part, pace, is_helped)
  touches = touches_for(fresh, tries)
  var all = copy fresh, inside = copy fresh, idle = copy fresh
  expect not_yours(play_out(edit all, touches, frame: frame)) == not_yours(play_out(edit idle, []))
  _ = play_out(edit inside, touches.filter(it => it.hand == :damps or is_inside(fresh, it.time)))
  expect report_of(all) == report_of(inside) and all.trail.tally == inside.trail.tally
}
