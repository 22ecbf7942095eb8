// How water leaves a stone.

// How much sunlight falls on a stone, as a percentage of noon's.
pub type Sun = Int where 0 <= it <= 100

// An amount of water, in nanoliters. Whole numbers let every drop be accounted for.
pub type Water = Int where it >= 0

pub const dryings_per_second = 15

// The air alone dries a stone as fast as this much sun would.
const air = 12

// A thin film dries as if it held this much more, so that it ends and doesn't fade for ever.
const film = 100_000
const slowness = 19_000

// What's left in a cell after one moment of drying.
pub fn dried(water: Water, sun: Sun) -> Water {
  claim if water == 0 { result == 0 } else { result < water }

  // A mark fades, and doesn't vanish: it loses at most a hundredth of its water, and a microliter.
  claim water - result <= water / 100 + 1000

  max(0, water - (water + film) * (sun + air) / slowness)
}

pub proof fn sunnier_is_never_wetter(water: Water, shaded: Sun, sunny: Sun) {
  claim if shaded <= sunny { dried(water, sunny) <= dried(water, shaded) }
  claim if shaded < sunny and dried(water, shaded) > 0 {
    dried(water, sunny) < dried(water, shaded)
  }
}

pub proof fn a_wetter_mark_never_dries_first(light: Water, heavy: Water, sun: Sun) {
  claim if light <= heavy { dried(light, sun) <= dried(heavy, sun) }
}

// How long a mark lasts if its sun doesn't change, in whole seconds.
pub fn seconds_to_dry(water: Water, sun: Sun) -> Int {
  var left = water, dryings = 0
  while left > 0 {
    left = dried(left, sun)
    dryings += 1
  }

  dryings / dryings_per_second
}

// These come from the curve that `dried` steps along, which ends after
// ln(1 + water / film) * slowness / (sun + air) dryings.
expect seconds_to_dry(100_000, 100) == 7
expect seconds_to_dry(300_000, 100) == 15
expect seconds_to_dry(100_000, 10) == 40
expect seconds_to_dry(10_000_000, 100) == 52
expect seconds_to_dry(0, 0) == 0
