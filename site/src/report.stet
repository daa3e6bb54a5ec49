// How a finished trial went.
import ./pacer { rounds }
import ./trail { Verdict }
import ./trial { Trial, written_key }

// One of your pulses, counted from 0 in the whole figure, with what became of its note in each
// round.
pub data Line { pulse: Int, verdicts: List<Verdict> }

pub fn Line.count(self, verdict: Verdict) -> Int { @verdicts.count(other => other == verdict) }

// A reason for not passing.
pub type Fault = missed_notes | wrong_keys | left_ringing | too_few_on_time

pub data Report { lines: List<Line>, wrong_keys: Int, left_ringing: Int }

pub fn report_of(trial: Trial) -> Report? {
  claim (result is none) == not trial.is_finished
  claim if result is some(report) {
    report.wrong_keys == trial.wrong_keys
      and report.left_ringing == trial.trail.tally.left_ringing
      and lists_your_notes(report.lines, trial, trial.pacer.split.pulses.size)
  }

  if not trial.is_finished { return none }
  split = trial.pacer.split
  var lines = List<Line>()
  for pulse in 0..split.size() {
    invariant lists_your_notes(lines, trial, pulse)

    if split.at(pulse).key_of(trial.pacer.part) is none { continue }
    verdicts = List.filled_by(rounds, round => {
      trial.verdicts[round * split.size() + pulse]
        else panic("a finished trial has judged each note")
    })

    lines.push(Line { pulse: split.in_whole(pulse), verdicts })
  }

  Report { lines, wrong_keys: trial.wrong_keys, left_ringing: trial.trail.tally.left_ringing }
}

// Each of your pulses before `end` has one line, in order, with its verdicts from the four rounds.
spec fn lists_your_notes(lines: [Line], trial: Trial, end: Int) -> Bool {
  (size, first) = (trial.pacer.split.pulses.size, trial.pacer.split.looped?.first else 0)
  lines.map(line => line.pulse - first)
      == range_list(0, end).filter(pulse => written_key(trial.pacer, pulse) is not none)
    and every line in lines {
      line.verdicts.size == 4 and every round in 0..4 {
        trial.verdicts.get(round * size + line.pulse - first) == some(some(line.verdicts[round]))
      }
    }
}

pub fn Report.count(self, verdict: Verdict) -> Int { @lines.sum(line => line.count(verdict)) }

pub fn Report.notes(self) -> Int { @lines.sum(line => Int(line.verdicts.size)) }

// No note is counted twice or left out, on its own line or in all.
pub proof fn the_counts_add_up(report: Report) {
  claim every line in report.lines {
    line.count(:on_time) + line.count(:early) + line.count(:late) + line.count(:missed)
      == line.verdicts.size
  }

  claim report.count(:on_time) + report.count(:early) + report.count(:late) + report.count(:missed)
    == report.notes()
}

// The first of those that have the fewest notes on time. There's none if every note was on time.
pub fn Report.weakest(self) -> Line? {
  claim (result is none) == every line in @lines {
    every verdict in line.verdicts { verdict == :on_time }
  }

  claim if result is some(weakest) {
    any at in 0..@lines.size {
      @lines[at] == weakest
        and (every line in @lines[..at] { line.count(:on_time) > weakest.count(:on_time) })
        and (every line in @lines[at..] { line.count(:on_time) >= weakest.count(:on_time) })
    }
  }

  if @lines.all(line => line.verdicts.all(verdict => verdict == :on_time)) { return none }
  @lines.min_by(line => line.count(:on_time))
}

pub fn Report.faults(self) -> List<Fault> {
  claim result.has(:missed_notes) == (@count(:missed) > 0)
  claim result.has(:wrong_keys) == (@wrong_keys > 0)
  claim result.has(:left_ringing) == (@left_ringing > 0)
  claim result.has(:too_few_on_time) == (4 * @count(:on_time) < 3 * @notes())

  var faults = List<Fault>()
  if @count(:missed) > 0 { faults.push(:missed_notes) }
  if @wrong_keys > 0 { faults.push(:wrong_keys) }
  if @left_ringing > 0 { faults.push(:left_ringing) }
  if @count(:on_time) < @needed_on_time() { faults.push(:too_few_on_time) }
  faults
}

pub fn Report.needed_on_time(self) -> Int { (3 * @notes()).ceil_div(4) }

pub fn Report.is_pass(self) -> Bool {
  claim result
    == (@count(:missed) <= 0
      and @wrong_keys <= 0
      and @left_ringing <= 0
      and 4 * @count(:on_time) >= 3 * @notes())

  // Nobody is praised for a trial in which a note went unplayed.
  claim if result {
    every line in @lines { not line.verdicts.has(:missed) }
  }

  @faults().is_empty()
}
