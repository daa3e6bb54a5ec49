// Your fastest pass without help, for each part of each preset.
import json { Json }
import ./library { Preset, preset_played }
import ./parts { Part }
import ./report { report_of }
import ./speeds { pulses_a_minute }
import ./trial { Trial }

// The speeds are in pulses a minute, by the preset's name.
pub type Passes { low: Map<Text, Int> = Map(), high: Map<Text, Int> = Map() }
  claim every method { lowers_none(old self, self) }

pub Passes is Json

spec fn lowers_none(before: Passes, after: Passes) -> Bool {
  every preset: Preset, part: Part {
    if before.fastest(preset, part) is some(was) {
      after.fastest(preset, part) is some(speed) and speed >= was
    }
  }
}

pub fn Passes.new() -> Passes { Passes {} }

pub fn Passes.fastest(self, preset: Preset, part: Part) -> Int? {
  match part {
    :low => @low.get(preset.name)
    :high => @high.get(preset.name)
  }
}

// The preset that this trial is a pass of, if it's one to remember.
pub fn preset_passed(trial: Trial) -> Preset? {
  claim result
    == if trial.is_finished
        and not trial.is_helped
        and report_of(trial) is some(report)
        and report.is_pass() {
          preset_played(trial.pacer.split)
        } else {
          none
        }

  if trial.is_helped or not (try report_of(trial)).is_pass() { return none }
  preset_played(trial.pacer.split)
}

pub fn Passes.offer(edit self, trial: Trial) {
  // A pass counts for just the part that was played, and at the speed that it was played.
  claim every preset: Preset, part: Part {
    (was, speed) = (old @fastest(preset, part), pulses_a_minute(trial.pacer.pace))
    is_passed = preset_passed(trial) == preset and trial.pacer.part == part
    @fastest(preset, part) == if is_passed { some(max(speed, was else speed)) } else { was }
  }

  claim if trial.pacer.split.looped is not none { identical(self, old self) }

  preset = preset_passed(trial) else return
  speed = pulses_a_minute(trial.pacer.pace)
  edit speeds = if trial.pacer.part == :low { @low } else { @high }
  speeds[preset.name] = max(speed, speeds.get(preset.name) else 0)
}
