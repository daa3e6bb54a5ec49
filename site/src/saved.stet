// What the browser remembers between visits.
import json { Json }
import storage
import ./tuning { Shimmer, usual_shimmer }

data Settings { shimmer: Shimmer = usual_shimmer, is_helped: Bool = false }

Settings is Json

live settings = storage.slot("bronze-pairs-settings", Settings {})

pub live shimmer: Shimmer = @settings.value.shimmer
pub live is_helped = @settings.value.is_helped

pub fn set_shimmer(rate: Shimmer) { @settings.change(it => it.shimmer = rate) }

pub fn set_helped(is_on: Bool) { @settings.change(it => it.is_helped = is_on) }
