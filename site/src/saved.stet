// What the browser remembers between visits.
import json { Json }
import storage
import ./figure { Figure }
import ./follower { Pace }
import ./library { Preset }
import ./parts { Part }
import ./passes { Passes, preset_passed }
import ./shelf { Own, Shelf }
import ./speeds { paces }
import ./trial { Trial }
import ./tuning { Shimmer, usual_shimmer }

data Settings { shimmer: Shimmer = usual_shimmer, is_helped: Bool = false }

Settings is Json

// The speed of your fastest clean round of each preset, by its name.
data Bests { speeds: Map<Text, Int> = Map() }

Bests is Json

data TrialChoice { pace: Pace = 500 } where paces.has(pace)

TrialChoice is Json

live settings = storage.slot("bronze-pairs-settings", Settings {})

// The slot keeps the name that browsers have saved it under.
live bests = storage.slot("bronze-pairs-records", Bests {})

live trial_choice = storage.slot("bronze-pairs-trial", TrialChoice {})

live fastest_passes = storage.slot("bronze-pairs-passes", Passes())

// An earlier version of the page kept just one figure, which is the first on the shelf.
live only_figure = storage.slot("bronze-pairs-figure", "")

live own_shelf = storage.slot("bronze-pairs-shelf", shelf_with(@only_figure.value))

pub live own_figures = @own_shelf.value.figures()
pub live shimmer: Shimmer = @settings.value.shimmer
pub live is_helped = @settings.value.is_helped
pub live trial_pace: Pace = @trial_choice.value.pace

pub fn set_shimmer(rate: Shimmer) { @settings.change(it => it.shimmer = rate) }

pub fn set_helped(is_on: Bool) { @settings.change(it => it.is_helped = is_on) }

pub fn set_trial_pace(pace: Pace) {
  if pace != @trial_pace { @trial_choice.set(TrialChoice { pace }) }
}

fn shelf_with(notation: Str) -> Shelf {
  var first = Shelf()
  if figure.parse(notation) is some(own) { _ = first.add(own) }
  first
}

// Returns the place to put it back in.
pub fn remove_figure(own: Own) -> Size { @own_shelf.change(it => it.remove(own)) }

pub fn put_back_figure(own: Own, place: Size) { @own_shelf.change(it => it.put_back(own, place)) }

pub fn change_figure(from: Own?, to: Figure) -> Own? {
  @own_shelf.change(it => it.change(from, to))
}

pub fn best_of(preset: Preset) -> Int? { @bests.value.speeds.get(preset.name) }

pub fn offer_best(preset: Preset, speed: Int) {
  if speed <= (best_of(preset) else 0) { return }

  // Another tab may have set a faster one just now.
  @bests.change(it => it.speeds[preset.name] = max(speed, it.speeds.get(preset.name) else 0))
}

pub fn pass_of(preset: Preset, part: Part) -> Int? { @fastest_passes.value.fastest(preset, part) }

pub fn offer_pass(trial: Trial) {
  if preset_passed(trial) is not none { @fastest_passes.change(it => it.offer(trial)) }
}
