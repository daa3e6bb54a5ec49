// What the browser remembers between visits.
import json { Json }
import storage
import ./figure { Figure }
import ./library { Preset, blank_figure }
import ./tuning { Shimmer, usual_shimmer }

data Settings { shimmer: Shimmer = usual_shimmer, is_helped: Bool = false }

Settings is Json

// The speed of your fastest clean round of each preset, by its name.
data Records { speeds: Map<Text, Int> = Map() }

Records is Json

live settings = storage.slot("bronze-pairs-settings", Settings {})

live records = storage.slot("bronze-pairs-records", Records {})

// Your own figure, in its notation.
live own_notation = storage.slot("bronze-pairs-figure", "")

pub live own_figure = figure.parse(@own_notation.value) else blank_figure
pub live shimmer: Shimmer = @settings.value.shimmer
pub live is_helped = @settings.value.is_helped

pub fn set_shimmer(rate: Shimmer) { @settings.change(it => it.shimmer = rate) }

pub fn set_helped(is_on: Bool) { @settings.change(it => it.is_helped = is_on) }

pub fn set_own_figure(own: Figure) { @own_notation.set(own.notation()) }

pub fn record_of(preset: Preset) -> Int? { @records.value.speeds.get(preset.name) }

pub fn offer_record(preset: Preset, speed: Int) {
  if speed <= (record_of(preset) else 0) { return }

  // Another tab may have set a better one just now.
  @records.change(it => it.speeds[preset.name] = max(speed, it.speeds.get(preset.name) else 0))
}
