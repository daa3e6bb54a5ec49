// The invented five-note set. Each key is a pair of bronze bars that are tuned slightly apart, and
// two such bars swell and fade as many times a second as their pitches differ in hertz.

// The keys are numbered from the lowest to the highest.
pub type Key = Int where 1 <= it <= 5

pub const keys: List<Key> = [1, 2, 3, 4, 5]

// Pitches and rates are whole tenths of a hertz, so that their differences are exact.
pub type Tenths = Int

pub type Shimmer = Tenths where 20 <= it <= 100

pub const usual_shimmer: Shimmer = 60

// Whatever has a pair of bars: one of the keys, or the gong that marks the top of the figure.
pub type Bronze = key(Key) | gong

pub data Pair { lower: Tenths, upper: Tenths }

// The steps are uneven, as in Bali's pelog scales, but these pitches are our own.
table center_of_key(key: Key) -> Tenths {
  1    => 4320
  2    => 4660
  3    => 5120
  4    => 6440
  else => 6880
}

// The gong is two octaves under the first key.
const center_of_gong = 1080

pub fn pair_of(bronze: Bronze, shimmer: Shimmer) -> Pair {
  // Every pair shimmers at the chosen rate, however high or low it is.
  claim result.upper - result.lower == shimmer
  claim result.lower > 0

  center = match bronze {
    :key(key) => center_of_key(key)
    :gong => center_of_gong
  }

  lower = center - shimmer / 2
  Pair { lower, upper: lower + shimmer }
}

// However fast the shimmer, a key never sounds like its neighbor. The two are more than twice as
// far apart as the bars of a pair.
pub proof fn keys_stay_apart(below: Key, above: Key, shimmer: Shimmer) {
  require below < above

  claim pair_of(:key(above), shimmer).lower - pair_of(:key(below), shimmer).upper > 2 * shimmer
}

pub fn hertz(tenths: Tenths) -> F64 { F64(tenths) / 10.0 }

pub fn hertz_text(tenths: Tenths) -> Text { hertz(tenths).to_fixed(1) }
