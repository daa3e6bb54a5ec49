// What the browser remembers between visits.
import json { Json }
import storage
import ./tuning { Shimmer, usual_shimmer }

data Settings { shimmer: Shimmer = usual_shimmer }

Settings is Json

live settings = storage.slot("bronze-pairs-settings", Settings {})

pub live shimmer: Shimmer = @settings.value.shimmer

pub fn set_shimmer(rate: Shimmer) { @settings.change(it => it.shimmer = rate) }
